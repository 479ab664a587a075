Field,Crop,Location,Acres,Guarantee,Price,Premium,Land,2015,2016,2017,2018,2019,2020,2021,2022,2023,2024,2025,2026
Yard,Wheat,Sand Ridge,160,36,8.25,19,Yard,38,,,31,,,21,,,55,,
Church,Wheat,Sand Ridge,160,36,8.25,19,Church,,,45,,,51,,,23,,,50
Long half,Wheat,Sand Ridge,320,36,8.25,19,Long half,,55,,,48,,,51,,,39,
Coulee,Wheat,River Flats,160,40,8.25,19,Coulee,,,58,,,47,,,61,,,22
Bridge,Wheat,River Flats,320,40,8.25,19,Bridge,,23,,,48,,,29,,,53,
Poplars,Wheat,River Flats,160,40,8.25,19,Poplars,61,,,50,,,33,,,45,,
Olsen's,Wheat,Sand Ridge,160,36,8.25,19,Olsen's,-,-,-,-,-,,,47,,,39,
Railway,Wheat,River Flats,320,40,8.25,19,Railway,-,-,-,-,-,-,-,-,,43,,
Yard,Canola,Sand Ridge,160,26,14.5,29,Yard,,39,,,30,,,30,,,36,
Church,Canola,Sand Ridge,160,26,14.5,29,Church,30,,,18,,,17,,,36,,
Long half,Canola,Sand Ridge,320,26,14.5,29,Long half,,,32,,,30,,,25,,,39
Coulee,Canola,River Flats,160,30,14.5,29,Coulee,48,,,45,,,19,,,36,,
Bridge,Canola,River Flats,320,30,14.5,29,Bridge,,,40,,,34,,,41,,,13
Poplars,Canola,River Flats,160,30,14.5,29,Poplars,,24,,,34,,,26,,,33,
Olsen's,Canola,Sand Ridge,160,26,14.5,29,Olsen's,-,-,-,-,-,31,,,24,,,37
Railway,Canola,River Flats,320,30,14.5,29,Railway,-,-,-,-,-,-,-,-,,,33,
Yard,Peas,Sand Ridge,160,30,10,21,Yard,,,35,,,40,,,20,,,48
Church,Peas,Sand Ridge,160,30,10,21,Church,,36,,,41,,,42,,,31,
Long half,Peas,Sand Ridge,320,30,10,21,Long half,34,,,21,,,15,,,36,,
Coulee,Peas,River Flats,160,34,10,21,Coulee,,20,,,41,,,33,,,36,
Bridge,Peas,River Flats,320,34,10,21,Bridge,51,,,52,,,30,,,41,,
Poplars,Peas,River Flats,160,34,10,21,Poplars,,,48,,,43,,,55,,,13
Olsen's,Peas,Sand Ridge,160,30,10,21,Olsen's,-,-,-,-,-,,17,,,44,,
Railway,Peas,River Flats,320,34,10,21,Railway,-,-,-,-,-,-,-,-,56,,,12
