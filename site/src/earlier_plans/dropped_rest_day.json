{"walkers":[{"id":-1,"name":"Anna","age":41,"membership":"guest","picks":{"chosen":[[["sonnbahn","ride"],"cable_car"],[["gamsblick","soup"],"soup"],[["gamsblick","main"],"stew"],[["gamsblick","breakfast"],"breakfast"],[["gamsblick","shower"],"shower"],[["gamsblick","picnic"],"packed_lunch"],[["eissee","soup"],"soup"],[["eissee","main"],"stew"],[["eissee","breakfast"],"breakfast"],[["eissee","shower"],"shower"],[["eissee","picnic"],"packed_lunch"],[["obertann","soup"],"soup"],[["obertann","main"],"stew"],[["obertann","breakfast"],"breakfast"],[["obertann","shower"],"shower"],[["obertann","picnic"],"packed_lunch"],[["tannbahn","ride"],"cable_car"],[["adlerhorst","soup"],"soup"],[["adlerhorst","main"],"spaetzle"],[["adlerhorst","breakfast"],"breakfast"],[["adlerhorst","shower"],"shower"],[["adlerhorst","picnic"],"packed_lunch"],[["steinkar","soup"],"soup"],[["steinkar","main"],"stew"],[["steinkar","breakfast"],"breakfast"],[["steinkar","picnic"],"packed_lunch"],[["mariabrunn","soup"],"soup"],[["mariabrunn","main"],"stew"],[["mariabrunn","breakfast"],"breakfast"],[["mariabrunn","shower"],"shower"],[["mariabrunn","picnic"],"packed_lunch"],[["dreiseen","soup"],"soup"],[["dreiseen","main"],"stew"],[["dreiseen","breakfast"],"breakfast"],[["dreiseen","shower"],"shower"],[["dreiseen","picnic"],"packed_lunch"],[["kreuzbahn","ride"],"cable_car"]],"on_rest_days":[[[{"place":"steinkar","days_in":1},"soup"],"soup"],[[{"place":"steinkar","days_in":1},"main"],"stew"],[[{"place":"steinkar","days_in":1},"breakfast"],"breakfast"],[[{"place":"steinkar","days_in":1},"picnic"],"packed_lunch"],[[{"place":"steinkar","days_in":2},"soup"],"soup"],[[{"place":"steinkar","days_in":2},"main"],"goulash"],[[{"place":"steinkar","days_in":2},"breakfast"],"breakfast"],[[{"place":"steinkar","days_in":2},"picnic"],"packed_lunch"]]}},{"id":-2,"name":"Jonas","age":43,"membership":"guest","picks":{"chosen":[[["sonnbahn","ride"],"cable_car"],[["zirbenalm","lunch"],"cheese_board"],[["gamsblick","soup"],"soup"],[["gamsblick","main"],"goulash"],[["gamsblick","breakfast"],"breakfast"],[["gamsblick","dessert"],"strudel"],[["seealm","lunch"],"cheese_board"],[["eissee","soup"],"soup"],[["eissee","main"],"goulash"],[["eissee","breakfast"],"breakfast"],[["eissee","dessert"],"strudel"],[["moosalm","lunch"],"cheese_board"],[["obertann","soup"],"soup"],[["obertann","main"],"goulash"],[["obertann","breakfast"],"breakfast"],[["obertann","dessert"],"strudel"],[["tannbahn","ride"],"cable_car"],[["hochalm","lunch"],"cheese_board"],[["adlerhorst","soup"],"soup"],[["adlerhorst","main"],"goulash"],[["adlerhorst","breakfast"],"breakfast"],[["adlerhorst","dessert"],"strudel"],[["steinkar","soup"],"soup"],[["steinkar","main"],"goulash"],[["steinkar","breakfast"],"breakfast"],[["steinkar","dessert"],"strudel"],[["birkenalm","lunch"],"cheese_board"],[["mariabrunn","soup"],"soup"],[["mariabrunn","main"],"goulash"],[["mariabrunn","breakfast"],"breakfast"],[["mariabrunn","dessert"],"strudel"],[["enzianalm","lunch"],"cheese_board"],[["dreiseen","soup"],"soup"],[["dreiseen","main"],"goulash"],[["dreiseen","breakfast"],"breakfast"],[["dreiseen","dessert"],"strudel"],[["kreuzbahn","ride"],"cable_car"]],"on_rest_days":[[[{"place":"steinkar","days_in":1},"soup"],"soup"],[[{"place":"steinkar","days_in":1},"main"],"goulash"],[[{"place":"steinkar","days_in":1},"dessert"],"strudel"],[[{"place":"steinkar","days_in":1},"breakfast"],"breakfast"],[[{"place":"steinkar","days_in":2},"soup"],"soup"],[[{"place":"steinkar","days_in":2},"main"],"goulash"],[[{"place":"steinkar","days_in":2},"dessert"],"strudel"],[[{"place":"steinkar","days_in":2},"breakfast"],"breakfast"]]}},{"id":-3,"name":"Mia","age":15,"membership":"guest","picks":{"chosen":[[["sonnbahn","ride"],"cable_car"],[["gamsblick","soup"],"soup"],[["gamsblick","main"],"spaetzle"],[["gamsblick","breakfast"],"breakfast"],[["gamsblick","dessert"],"strudel"],[["gamsblick","shower"],"shower"],[["gamsblick","picnic"],"packed_lunch"],[["eissee","soup"],"soup"],[["eissee","main"],"spaetzle"],[["eissee","breakfast"],"breakfast"],[["eissee","dessert"],"strudel"],[["eissee","shower"],"shower"],[["eissee","picnic"],"packed_lunch"],[["obertann","soup"],"soup"],[["obertann","main"],"spaetzle"],[["obertann","breakfast"],"breakfast"],[["obertann","dessert"],"strudel"],[["obertann","shower"],"shower"],[["obertann","picnic"],"packed_lunch"],[["tannbahn","ride"],"cable_car"],[["adlerhorst","soup"],"soup"],[["adlerhorst","main"],"spaetzle"],[["adlerhorst","breakfast"],"breakfast"],[["adlerhorst","dessert"],"strudel"],[["adlerhorst","shower"],"shower"],[["adlerhorst","picnic"],"packed_lunch"],[["steinkar","soup"],"soup"],[["steinkar","main"],"spaetzle"],[["steinkar","breakfast"],"breakfast"],[["steinkar","dessert"],"strudel"],[["steinkar","picnic"],"packed_lunch"],[["mariabrunn","soup"],"soup"],[["mariabrunn","main"],"spaetzle"],[["mariabrunn","breakfast"],"breakfast"],[["mariabrunn","dessert"],"strudel"],[["mariabrunn","shower"],"shower"],[["mariabrunn","picnic"],"packed_lunch"],[["dreiseen","soup"],"soup"],[["dreiseen","main"],"spaetzle"],[["dreiseen","breakfast"],"breakfast"],[["dreiseen","dessert"],"strudel"],[["dreiseen","shower"],"shower"],[["dreiseen","picnic"],"packed_lunch"],[["kreuzbahn","ride"],"cable_car"]],"on_rest_days":[[[{"place":"steinkar","days_in":1},"soup"],"soup"],[[{"place":"steinkar","days_in":1},"main"],"spaetzle"],[[{"place":"steinkar","days_in":1},"dessert"],"strudel"],[[{"place":"steinkar","days_in":1},"breakfast"],"breakfast"],[[{"place":"steinkar","days_in":1},"picnic"],"packed_lunch"],[[{"place":"steinkar","days_in":2},"soup"],"soup"],[[{"place":"steinkar","days_in":2},"main"],"spaetzle"],[[{"place":"steinkar","days_in":2},"dessert"],"strudel"],[[{"place":"steinkar","days_in":2},"breakfast"],"breakfast"],[[{"place":"steinkar","days_in":2},"picnic"],"packed_lunch"]]}},{"id":-4,"name":"Felix","age":9,"membership":"guest","picks":{"chosen":[[["sonnbahn","ride"],"cable_car"],[["zirbenalm","lunch"],"pancakes"],[["gamsblick","soup"],"soup"],[["gamsblick","main"],"spaetzle"],[["gamsblick","breakfast"],"breakfast"],[["seealm","lunch"],"pancakes"],[["eissee","soup"],"soup"],[["eissee","main"],"spaetzle"],[["eissee","breakfast"],"breakfast"],[["moosalm","lunch"],"pancakes"],[["obertann","soup"],"soup"],[["obertann","main"],"spaetzle"],[["obertann","breakfast"],"breakfast"],[["tannbahn","ride"],"cable_car"],[["hochalm","lunch"],"pancakes"],[["adlerhorst","soup"],"soup"],[["adlerhorst","main"],"spaetzle"],[["adlerhorst","breakfast"],"breakfast"],[["steinkar","soup"],"soup"],[["steinkar","main"],"spaetzle"],[["steinkar","breakfast"],"breakfast"],[["birkenalm","lunch"],"pancakes"],[["mariabrunn","soup"],"soup"],[["mariabrunn","main"],"spaetzle"],[["mariabrunn","breakfast"],"breakfast"],[["enzianalm","lunch"],"pancakes"],[["dreiseen","soup"],"soup"],[["dreiseen","main"],"spaetzle"],[["dreiseen","breakfast"],"breakfast"],[["kreuzbahn","ride"],"cable_car"]],"on_rest_days":[[[{"place":"steinkar","days_in":1},"soup"],"soup"],[[{"place":"steinkar","days_in":1},"main"],"spaetzle"],[[{"place":"steinkar","days_in":1},"breakfast"],"breakfast"],[[{"place":"steinkar","days_in":2},"soup"],"soup"],[[{"place":"steinkar","days_in":2},"main"],"spaetzle"],[[{"place":"steinkar","days_in":2},"breakfast"],"breakfast"]]}}],"section":{"start":"sankt_orth","finish":"bad_auen","chosen_nights":[["steinkar",2]]},"planned_rest_days":[{"place":"steinkar","days_in":1},{"place":"steinkar","days_in":2}],"extras":[{"id":1,"place":"steinkar","days_in":2,"title":"Guide","amount":8000}],"wallet":{"in_pocket":4000,"reserve":15000,"limit":100000},"tip":"ten","broken_machines":[],"broken_readers":[]}
