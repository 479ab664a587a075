Field,Crop,Location,Acres,Guarantee,Price,Premium,2023,2024,2025,2026
North,Wheat,Home,100,40,8,20,30,39,45,25
South,Wheat,Home,100,40,8,20,44,42,34,40
East,Canola,Home,100,30,15,30,33,31,20,30
