# The rules for the whole course come first.
step: 0.5
max up: 10
max down: 15
grades: A 70, B 60, C 50, F 0

# Each line is one student's form. Its columns are the team's members, in the order of the lines.
team Falcons: 66
Ann:    5  5  4  2
Bob:   90 80 80 30
Chloe:  4  3  -  2
Dev:   missing

team Otters: 72
Esi:    -  4  4
Femi:   5  5  4
Gus:    3  3  5
