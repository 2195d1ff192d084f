walls outside 300mm inside 100mm
room Kitchen 6.6m x 4m  # 3 m, 3.5 m and the 100 mm wall that was between them
