"""Prints a made-up export to time the program on: python3 bench/export.py 2000000 > tmp/export.csv

Most names come up three times. One name or description in 20 has a clear slip, and one in 200 has a
doubtful one. Two million listings take about 1.1 GB.
"""
import random
import sys

EK, THO, AM, NIKHAHIT = "\u0e48", "\u0e49", "\u0e33", "\u0e4d"

WORDS = """โรงแรม บ้าน ริมน้ำ ที่พัก ผู้ใหญ่ เชียงใหม่ ภูเก็ต รีสอร์ท ศรีพันธุ์ ทองคำ แสงจันทร์ ป่าตอง
    ศักดิ์สิทธิ์ สวน ทะเล วิว เกาะ สมุย พัทยา กระบี่ แม่น้ำ ห้องพัก สะอาด ใกล้ ชายหาด พร้อม สระว่ายน้ำ
    อาหารเช้า ฟรี และ ที่จอดรถ บริการ ตลอด ชั่วโมง เดินทาง สะดวก ตลาด กลางคืน วัด เก่าแก่ ครอบครัว
    เงียบสงบ สวยงาม ภูเขา น้ำตก ร้านอาหาร เครื่องปรับอากาศ ระเบียง ส่วนตัว ห้องน้ำ สนามบิน นาที จาก
    เมือง ตั้งอยู่ ท่ามกลาง ธรรมชาติ เหมาะ สำหรับ พักผ่อน แกรนด์ พาเลซ อินน์ เพลส ลอดจ์ วิลล่า บูติก
    โฮมสเตย์ สุข ใจ ดี มี ชัย ทอง เงิน แก้ว ดาว เดือน ฟ้า ไทย สยาม ล้านนา อันดามัน หัวหิน อยุธยา น่าน
    ปาย ตรัง ระยอง""".split()
NAME_WORDS = WORDS + ["Hotel", "Resort", "Café", "Inn", "The", "Spa"]
PROSE_WORDS = WORDS + [word + " " for word in WORDS[::3]]

# What's meant, and what's typed for it.
CLEAR_SLIPS = [(mark, mark + mark) for mark in (EK, THO, "\u0e31", "\u0e34")] + [
    ("แ", "เเ"),
    ("\u0e35" + EK, EK + "\u0e35"),
    ("\u0e39" + THO, THO + "\u0e39"),
    (THO + AM, AM + THO),
    (THO + AM, NIKHAHIT + THO + "า"),
    (AM, NIKHAHIT + "า"),
]
DOUBTFUL_SLIPS = [(THO, THO + EK), (EK, EK + THO)]

rng = random.Random(7)


def as_typed(text):
    chance = rng.random()
    slips = CLEAR_SLIPS if chance < 0.05 else DOUBTFUL_SLIPS if chance < 0.055 else []
    possible = [slip for slip in slips if slip[0] in text]
    if not possible:
        return text
    meant, typed = rng.choice(possible)
    parts = text.split(meant)
    at = rng.randrange(1, len(parts))
    return meant.join(parts[:at]) + typed + meant.join(parts[at:])


def description():
    size, text = rng.randint(50, 195), ""
    while len(text) < size:
        text += "".join(rng.choices(PROSE_WORDS, k=2))
    return text


def address():
    street, district, province = rng.choices(WORDS, k=3)
    return f"{rng.randint(1, 999)} ถนน{street}, ตำบล{district}, {province} {rng.randint(10000, 96000)}"


count = int(sys.argv[1])
hotels = [" ".join(rng.choices(NAME_WORDS, k=rng.randint(3, 5))) for _ in range(count // 3 + 1)]
names = (hotels * 3)[:count]
rng.shuffle(names)

print("id,name,address,description,price")
for number, name in enumerate(names, 1):
    price = rng.randint(300, 20000)
    print(f'{number},{as_typed(name)},"{address()}","{as_typed(description())}",{price}')
