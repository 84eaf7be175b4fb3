# Rules for standard Thai. README.md describes the format.

# The characters that carry marks. Ru (U+0E24) and lu (U+0E26) are vowels, and carry none.
class consonant     U+0E01-U+0E23 U+0E25 U+0E27-U+0E2E

# The marks, in the order in which they're typed.
marks sara_u        U+0E38
marks below         U+0E39 U+0E3A           # sara uu, phinthu
marks sara_i        U+0E34
marks above         U+0E31 U+0E35-U+0E37    # mai han-akat, sara ii, sara ue, sara uee
marks tone          U+0E48-U+0E4B
marks sign          U+0E47 U+0E4E           # maitaikhu, yamakkan
marks thanthakhat   U+0E4C
marks nikhahit      U+0E4D
marks sara_am       U+0E33                  # its circle sits on the consonant, under any tone mark

# What may come before each mark: the character that carries it, and its other marks.
order sara_u        after consonant
order below         after consonant
order sara_i        after consonant
order above         after consonant
order tone          after consonant sara_u below sara_i above
order sign          after consonant
order thanthakhat   after consonant sara_u sara_i
order nikhahit      after consonant sara_u
order sara_am       after consonant tone

lookalike U+0E40 U+0E40 -> U+0E41           # two sara e for sara ae
lookalike U+0E4D U+0E32 -> U+0E33           # nikhahit and sara aa for sara am
lookalike U+0E4D U+0E33 -> U+0E33           # a nikhahit hidden under sara am's own circle

doubtful U+0E24 U+0E32                      # sara aa after ru, probably for lakkhangyao
doubtful U+0E26 U+0E32                      # the same after lu
doubtful U+0E33 U+0E32                      # sara am and sara aa, of which either may be the slip
