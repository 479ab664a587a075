Field,Crop,Location,Acres,Guarantee,Price,Premium,2015,2016,2017,2018,2019,2020,2021,2022,2023,2024,2025,2026
Home quarter,Wheat,Sand Ridge,320,37,8.25,19,34,56,44,35,53,53,20,58,29,67,49,51
Windmill,Wheat,Sand Ridge,160,29,8.25,19,29,59,36,28,22,43,21,27,29,49,44,43
Grandpa's,Wheat,River Flats,320,41,8.25,19,59,42,64,64,51,61,35,39,63,69,45,25
Oxbow,Wheat,River Flats,240,38,8.25,19,64,33,63,54,54,48,30,34,61,53,53,17
Gravel pit,Canola,Sand Ridge,160,27,14.5,29,22,42,32,14,42,36,13,37,30,39,38,55
School section,Canola,Sand Ridge,320,29,14.5,29,31,40,36,16,44,34,19,50,30,41,41,54
Big slough,Canola,River Flats,240,26,14.5,29,37,17,45,37,41,34,23,17,48,41,32,24
Ferry road,Canola,River Flats,160,29,14.5,29,40,22,44,35,40,42,29,26,57,42,41,12
Tower hill,Barley,Sand Ridge,160,53,5.6,15,76,55,71,72,86,57,26,69,67,66,66,88
Stone pile,Barley,Sand Ridge,160,49,5.6,15,66,71,62,75,73,62,23,66,61,54,64,59
Elevator,Barley,River Flats,240,65,5.6,15,102,70,83,108,100,81,44,61,103,63,84,75
Willows,Barley,River Flats,160,57,5.6,15,74,67,83,88,89,67,36,77,101,31,73,72
