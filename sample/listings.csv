id,name,city
101,โรงแรมแม่น้ำ,กรุงเทพฯ
102,โรงเเรมแม่นํ้า,กรุงเทพฯ
103,ท่ีพักริมทะเล,ภูเก็ต
104,บ้านป่่าตอง,ภูเก็ต
105,บ้่านสวน,เชียงใหม่
