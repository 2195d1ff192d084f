title "14 Maple Street: kitchen remodel"
walls outside 6-1/2" inside 4-1/2"

room Kitchen        12' x 11'
room Dining         10'6" x 11' east of Kitchen
room Living         22'6" x 14' south of Kitchen
room Garage         12' x 20' west of Kitchen 8' from north
room "Main bedroom" 14' x 11' east of Dining
room Hall           8' x 3'6" south of "Main bedroom"
room Closet         5'7-1/2" x 3'6" east of Hall
room Bath           5' x 10'1-1/2" south of Hall
room Study          8'7-1/2" x 10'1-1/2" east of Bath

wall between Kitchen and Dining none
wall between Garage and Kitchen 6-1/2"
wall between Garage and Living 6-1/2"

door Front   3'   south of Living 2' from east
door Patio   3'   north of Dining 1' from east swing out
door Garage  2'8" west of Living 1' from north
door Bedroom 2'8" south of "Main bedroom" 6" from west
door Closet  2'   south of "Main bedroom" 1' from east
door Bath    2'4" north of Bath 4" from west
door Study   2'6" north of Study 1" from west
opening Arch          7' south of Dining centered
opening Passage       3' west of Hall centered
opening "Garage door" 9' south of Garage centered

window Sink    4' north of Kitchen centered
window Dining  4' north of Dining 4'6" from east
window Picture 8' south of Living 4' from west
window North   5' north of "Main bedroom" centered
window East    3' east of "Main bedroom" centered
window Bath    2' south of Bath centered
window Study   4' south of Study centered
