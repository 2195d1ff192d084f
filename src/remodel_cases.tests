// Some everyday remodels, for the tests of the list, the sheet and the command.

pub data Case { old_plan: Str, new_plan: Str, list: Str }

pub const knock_through = Case {
  old_plan: """
    walls outside 300mm inside 100mm
    room Kitchen 3m x 4m
    room Dining 3.5m x 4m east of Kitchen
    door Dining 762mm east of Kitchen 200mm from south
    window Bay 1.8m south of Dining 600mm from east
    """,
  new_plan: """
    walls outside 300mm inside 100mm
    room Kitchen 6.6m x 4m
    window Front 1.8m south of Kitchen 4.2m from west
    """,
  list: """
    1. Remove wall: 4000 long, 100 thick
    2. Remove door "Dining": 762 wide
    Total to remove: 4000 long, 100 thick
    Floor: 26.0 sq m before, 26.4 sq m after
    """,
}

pub const extension = Case {
  old_plan: """
    walls outside 300mm inside 100mm
    room Kitchen 5m x 4m
    window Sink 1.2m north of Kitchen 600mm from west
    door Back 838mm north of Kitchen 3.2m from west
    """,
  new_plan: """
    walls outside 300mm inside 100mm
    room Kitchen 5m x 4m
    room Garden 3m x 2.8m north of Kitchen
    room WC 1m x 2.5m east of Garden
    wall between Kitchen and Garden none
    wall between Kitchen and WC 300mm
    door WC 686mm east of Garden 400mm from south
    door Back 838mm north of Garden centered swing out
    """,
  list: """
    1. Remove wall: 3000 long, 300 thick
    2. Build wall: 4700 long, 300 thick
    3. Build wall: 2500 long, 300 thick
    4. Build wall: 2500 long, 300 thick
    5. Build wall: 2500 long, 100 thick
    6. Remove window "Sink": 1200 wide
    7. Block up door "Back": 838 wide
    8. Add door "WC": 686 wide
    9. Add door "Back": 838 wide
    Total to remove: 3000 long, 300 thick
    Total to build: 2500 long, 100 thick
    Total to build: 9700 long, 300 thick
    Floor: 20.0 sq m before, 30.9 sq m after
    """,
}

pub const new_openings = Case {
  old_plan: """
    walls outside 6-1/2" inside 4-1/2"
    room Kitchen 12' x 11'
    room Den 10'3" x 11' east of Kitchen
    door Den 2'6" east of Kitchen 1' from north
    door Back 3' west of Kitchen 1' from south
    window Sink 4' north of Kitchen 2' from west
    window Yard 2'10-1/2" south of Den 1' from east
    """,
  new_plan: """
    walls outside 6-1/2" inside 4-1/2"
    room Kitchen 12' x 11'
    room Den 10'3" x 11' east of Kitchen
    window Sink 4' north of Kitchen 3' from west
    door Den 2'6" west of Den 1' from north swing out
    door Back 3' west of Kitchen 1' from south swing out
    door Yard 2'10-1/2" south of Den 1' from east
    """,
  list: """
    1. Block up window "Sink": 4'-0" wide
    2. Remove window "Yard": 2'-10 1/2" wide
    3. Cut in window "Sink": 4'-0" wide
    4. Rehang door "Back": 3'-0" wide
    5. Add door "Yard": 2'-10 1/2" wide
    Floor: 244.8 sq ft before, 244.8 sq ft after
    """,
}

pub const moved_wall = Case {
  old_plan: """
    walls outside 300mm inside 100mm
    room Bedroom 4m x 2.5m
    room Bath 1.7m x 2.5m east of Bedroom
    window Bath 600mm east of Bath centered
    """,
  new_plan: """
    walls outside 300mm inside 100mm
    room bath 2.2m x 2.5m
    room Bedroom 3.5m x 2.5m west of bath
    fixed southeast of bath
    window Bath 600mm east of bath centered
    """,
  list: """
    1. Remove wall: 2500 long, 100 thick
    2. Build wall: 2500 long, 100 thick
    Total to remove: 2500 long, 100 thick
    Total to build: 2500 long, 100 thick
    Floor: 14.3 sq m before, 14.3 sq m after
    """,
}

pub const all = [knock_through, extension, new_openings, moved_wall]
