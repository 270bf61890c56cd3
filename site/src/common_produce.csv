Name, Code, Sold a week
Bananas, 4011, 1850
Hass avocados, 4046, 720
Roma tomatoes, 4087, 560
Limes, 4048, 510
Gala apples, 4135, 470
Yellow onions, 4093, 440
Lemons, 4053, 400
Cucumbers, 4062, 380
Organic bananas, 94011, 340
Russet potatoes, 4072, 310
Green bell peppers, 4065, 280
Red seedless grapes, 4023, 260
Navel oranges, 4012, 240
Honeycrisp apples, 3283, 220
Red bell peppers, 4688, 200
Broccoli, 4060, 185
Cilantro, 4889, 170
Green onions, 4068, 160
Garlic, 4608, 150
Red onions, 4082, 140
Sweet potatoes, 4816, 130
Zucchini, 4067, 120
Green seedless grapes, 4022, 110
Granny Smith apples, 4017, 100
Jalapeño peppers, 4693, 90
Iceberg lettuce, 4061, 80
Celery, 4070, 70
Bartlett pears, 4409, 60
Kiwis, 4030, 55
Ginger root, 4612, 45
Green cabbage, 4069, 40
Asparagus, 4080, 35
Eggplant, 4081, 25
Kale, 4627, 20
Sweet corn, 4078, 10
Yellow peaches, 4038, 0
