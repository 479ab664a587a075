Field,Crop,Location,Acres,Guarantee,Price,Premium,2015,2016,2017,2018,2019,2020,2021,2022,2023,2024,2025,2026
Home quarter,Wheat,Sand Ridge,320,38,8.25,19,44,64,44,33,49,59,23,63,23,51,53,62
Windmill,Wheat,Sand Ridge,160,33,8.25,19,34,60,47,30,52,50,14,41,23,45,46,57
Grandpa's,Wheat,River Flats,320,38,8.25,19,59,46,68,69,50,67,15,41,64,20,54,14
Oxbow,Wheat,River Flats,240,39,8.25,19,71,44,49,71,53,52,36,41,50,53,38,31
Gravel pit,Canola,Sand Ridge,160,27,14.5,29,29,47,36,25,48,43,13,39,9,34,35,54
School section,Canola,Sand Ridge,320,31,14.5,29,33,54,39,23,44,40,12,55,21,47,48,53
Big slough,Canola,River Flats,240,32,14.5,29,47,34,50,46,43,49,28,30,46,37,44,32
Ferry road,Canola,River Flats,160,33,14.5,29,59,28,56,47,39,47,26,33,56,40,42,29
Tower hill,Barley,Sand Ridge,160,54,5.6,15,84,71,69,59,65,83,28,71,71,58,78,75
Stone pile,Barley,Sand Ridge,160,52,5.6,15,72,79,62,60,62,67,37,69,61,66,75,66
Elevator,Barley,River Flats,240,61,5.6,15,101,72,70,72,81,84,47,55,92,76,85,77
Willows,Barley,River Flats,160,62,5.6,15,81,81,77,86,64,93,55,86,93,74,70,64
