{"outline":{"branch":{"id":0,"name":"Example farm","discount":45.0,"children":[{"branch":{"id":15,"name":"Wheat","discount":30.0,"children":[{"branch":{"id":13,"name":"Sand Ridge","discount":10.0,"children":[{"field":{"id":1,"name":"Home quarter","crop":"Wheat","location":"Sand Ridge","acres":320.0,"guarantee":37.0,"price":8.250,"premium":19.00,"yields":[[2015,34.0],[2016,56.0],[2017,44.0],[2018,35.0],[2019,53.0],[2020,53.0],[2021,20.0],[2022,58.0],[2023,29.0],[2024,67.0],[2025,49.0],[2026,51.0]]}},{"field":{"id":2,"name":"Windmill","crop":"Wheat","location":"Sand Ridge","acres":160.0,"guarantee":29.0,"price":8.250,"premium":19.00,"yields":[[2015,29.0],[2016,59.0],[2017,36.0],[2018,28.0],[2019,22.0],[2020,43.0],[2021,21.0],[2022,27.0],[2023,29.0],[2024,49.0],[2025,44.0],[2026,43.0]]}}]}},{"branch":{"id":14,"name":"River Flats","discount":10.0,"children":[{"field":{"id":3,"name":"Grandpa's","crop":"Wheat","location":"River Flats","acres":320.0,"guarantee":41.0,"price":8.250,"premium":19.00,"yields":[[2015,59.0],[2016,42.0],[2017,64.0],[2018,64.0],[2019,51.0],[2020,61.0],[2021,35.0],[2022,39.0],[2023,63.0],[2024,69.0],[2025,45.0],[2026,25.0]]}},{"field":{"id":4,"name":"Oxbow","crop":"Wheat","location":"River Flats","acres":240.0,"guarantee":38.0,"price":8.250,"premium":19.00,"yields":[[2015,64.0],[2016,33.0],[2017,63.0],[2018,54.0],[2019,54.0],[2020,48.0],[2021,30.0],[2022,34.0],[2023,61.0],[2024,53.0],[2025,53.0],[2026,17.0]]}}]}}]}},{"branch":{"id":18,"name":"Canola","discount":30.0,"children":[{"branch":{"id":16,"name":"Sand Ridge","discount":10.0,"children":[{"field":{"id":5,"name":"Gravel pit","crop":"Canola","location":"Sand Ridge","acres":160.0,"guarantee":27.0,"price":14.500,"premium":29.00,"yields":[[2015,22.0],[2016,42.0],[2017,32.0],[2018,14.0],[2019,42.0],[2020,36.0],[2021,13.0],[2022,37.0],[2023,30.0],[2024,39.0],[2025,38.0],[2026,55.0]]}},{"field":{"id":6,"name":"School section","crop":"Canola","location":"Sand Ridge","acres":320.0,"guarantee":29.0,"price":14.500,"premium":29.00,"yields":[[2015,31.0],[2016,40.0],[2017,36.0],[2018,16.0],[2019,44.0],[2020,34.0],[2021,19.0],[2022,50.0],[2023,30.0],[2024,41.0],[2025,41.0],[2026,54.0]]}}]}},{"branch":{"id":17,"name":"River Flats","discount":10.0,"children":[{"field":{"id":7,"name":"Big slough","crop":"Canola","location":"River Flats","acres":240.0,"guarantee":26.0,"price":14.500,"premium":29.00,"yields":[[2015,37.0],[2016,17.0],[2017,45.0],[2018,37.0],[2019,41.0],[2020,34.0],[2021,23.0],[2022,17.0],[2023,48.0],[2024,41.0],[2025,32.0],[2026,24.0]]}},{"field":{"id":8,"name":"Ferry road","crop":"Canola","location":"River Flats","acres":160.0,"guarantee":29.0,"price":14.500,"premium":29.00,"yields":[[2015,40.0],[2016,22.0],[2017,44.0],[2018,35.0],[2019,40.0],[2020,42.0],[2021,29.0],[2022,26.0],[2023,57.0],[2024,42.0],[2025,41.0],[2026,12.0]]}}]}}]}},{"branch":{"id":21,"name":"Barley","discount":30.0,"children":[{"branch":{"id":19,"name":"Sand Ridge","discount":10.0,"children":[{"field":{"id":9,"name":"Tower hill","crop":"Barley","location":"Sand Ridge","acres":160.0,"guarantee":53.0,"price":5.600,"premium":15.00,"yields":[[2015,76.0],[2016,55.0],[2017,71.0],[2018,72.0],[2019,86.0],[2020,57.0],[2021,26.0],[2022,69.0],[2023,67.0],[2024,66.0],[2025,66.0],[2026,88.0]]}},{"field":{"id":10,"name":"Stone pile","crop":"Barley","location":"Sand Ridge","acres":160.0,"guarantee":49.0,"price":5.600,"premium":15.00,"yields":[[2015,66.0],[2016,71.0],[2017,62.0],[2018,75.0],[2019,73.0],[2020,62.0],[2021,23.0],[2022,66.0],[2023,61.0],[2024,54.0],[2025,64.0],[2026,59.0]]}}]}},{"branch":{"id":20,"name":"River Flats","discount":10.0,"children":[{"field":{"id":11,"name":"Elevator","crop":"Barley","location":"River Flats","acres":240.0,"guarantee":65.0,"price":5.600,"premium":15.00,"yields":[[2015,102.0],[2016,70.0],[2017,83.0],[2018,108.0],[2019,100.0],[2020,81.0],[2021,44.0],[2022,61.0],[2023,103.0],[2024,63.0],[2025,84.0],[2026,75.0]]}},{"field":{"id":12,"name":"Willows","crop":"Barley","location":"River Flats","acres":160.0,"guarantee":57.0,"price":5.600,"premium":15.00,"yields":[[2015,74.0],[2016,67.0],[2017,83.0],[2018,88.0],[2019,89.0],[2020,67.0],[2021,36.0],[2022,77.0],[2023,101.0],[2024,31.0],[2025,73.0],[2026,72.0]]}}]}}]}}]}},"pooled":[15,18,21],"years":[2015,2016,2017,2018,2019,2020,2021,2022,2023,2024,2025,2026]}
