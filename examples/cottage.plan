title "Rose Cottage: proposed ground floor"
walls outside 300mm inside 100mm

room Living  5.2m x 4.2m
room Kitchen 3.4m x 4.2m east of Living
room Hall    5.2m x 1.2m south of Living
room Bedroom 3.3m x 3.4m south of Hall
room Bath    1.8m x 3.4m east of Bedroom
room Utility 2.2m x 2.4m south of Kitchen

wall east of Utility 200mm

door Front   900mm west of Hall centered
door Garden  850mm east of Kitchen 400mm from south swing out
door Living  800mm south of Living 1.3m from west
door Bedroom 800mm north of Bedroom 150mm from east
door Bath    700mm north of Bath 150mm from west
door Utility 760mm north of Utility 150mm from west
opening Arch 1.6m  east of Living centered

window "Living left"  1.2m  north of Living 900mm from west
window "Living right" 1.2m  north of Living 900mm from east
window "Living side"  1.8m  west of Living centered
window Sink           1.5m  north of Kitchen centered
window Sidelight      400mm east of Kitchen 1.35m from south
window Bedroom        1.6m  south of Bedroom centered
window Bath           600mm south of Bath centered
window Utility        900mm south of Utility 400mm from east
