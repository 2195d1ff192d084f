walls outside 300mm inside 100mm
room Kitchen 3m x 4m
room Dining 3.5m x 4m east of Kitchen
door Dining 762mm east of Kitchen 200mm from south
window Sink 1.2m north of Kitchen centered
