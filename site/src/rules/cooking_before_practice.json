{"id":"cooking","name":"Cooking","graph":{"skills":[{"id":"knife","name":"Knife skills","hours":4.00,"note":"Dice three onions evenly.","needs":[]},{"id":"season","name":"Seasoning","hours":2.00,"note":"Salt a soup by taste alone.","needs":[]},{"id":"heat","name":"Heat control","hours":3.00,"note":"Hold a simmer for an hour.","needs":[]},{"id":"weigh","name":"Baking by weight","hours":1.00,"note":"Scale a recipe by percentages.","needs":[]},{"id":"dashi","name":"Dashi","hours":2.00,"note":"Steep kombu and bonito, gently.","needs":[{"options":["season"],"chosen":"season"}]},{"id":"stock","name":"Chicken stock","hours":5.00,"note":"A pot that sets when it's cold.","needs":[{"options":["knife"],"chosen":"knife"},{"options":["season"],"chosen":"season"}]},{"id":"saute","name":"Sautéing","hours":3.00,"note":"Brown mushrooms, don't steam them.","needs":[{"options":["knife"],"chosen":"knife"},{"options":["heat"],"chosen":"heat"}]},{"id":"pressure","name":"Pressure cooking","hours":2.00,"note":"Tender beans in half an hour.","needs":[{"options":["heat"],"chosen":"heat"}]},{"id":"knead","name":"Kneading","hours":3.00,"note":"Pass the windowpane test.","needs":[{"options":["weigh"],"chosen":"weigh"}]},{"id":"yeast","name":"Instant yeast","hours":1.50,"note":"Tell when a dough has doubled.","needs":[{"options":["weigh"],"chosen":"weigh"}]},{"id":"starter","name":"Sourdough starter","hours":10.00,"note":"Keep one lively for two weeks.","needs":[{"options":["weigh"],"chosen":"weigh"}]},{"id":"broth","name":"Ramen broth","hours":6.00,"note":"Balance a broth with its tare.","needs":[{"options":["stock","dashi"],"chosen":"stock"}]},{"id":"braise","name":"Braising","hours":6.00,"note":"Make a tough cut spoon-tender.","needs":[{"options":["stock"],"chosen":"stock"},{"options":["saute"],"chosen":"saute"}]},{"id":"tomato","name":"Tomato sauce","hours":2.00,"note":"Four ingredients, no recipe.","needs":[{"options":["saute"],"chosen":"saute"}]},{"id":"pulled","name":"Hand-pulled noodles","hours":14.00,"note":"Five folds without a break.","needs":[{"options":["knead"],"chosen":"knead"}]},{"id":"pasta","name":"Rolled pasta","hours":6.00,"note":"Sheets that you can read through.","needs":[{"options":["knead"],"chosen":"knead"}]},{"id":"dough","name":"Bread dough","hours":5.00,"note":"Mix, fold and proof a wet dough.","needs":[{"options":["knead"],"chosen":"knead"},{"options":["yeast","starter"],"chosen":"yeast"}]},{"id":"chashu","name":"Chashu pork","hours":4.00,"note":"Roll, tie and glaze a pork belly.","needs":[{"options":["pressure","braise"],"chosen":"pressure"}]},{"id":"ragu","name":"Ragù","hours":4.00,"note":"Give it a whole Sunday afternoon.","needs":[{"options":["braise"],"chosen":"braise"},{"options":["tomato"],"chosen":"tomato"}]},{"id":"noodles","name":"Alkaline noodles","hours":5.00,"note":"Springy to the last bite.","needs":[{"options":["pasta","pulled"],"chosen":"pasta"}]},{"id":"stretch","name":"Stretching a base","hours":3.00,"note":"Twelve inches, and no rolling pin.","needs":[{"options":["dough"],"chosen":"dough"}]},{"id":"shape","name":"Shaping and scoring","hours":4.00,"note":"A tight boule that opens an ear.","needs":[{"options":["dough"],"chosen":"dough"}]},{"id":"ramen","name":"Ramen from scratch","hours":8.00,"note":"Four bowls, every part your own.","needs":[{"options":["broth"],"chosen":"broth"},{"options":["chashu"],"chosen":"chashu"},{"options":["noodles"],"chosen":"noodles"}]},{"id":"lasagne","name":"Lasagne for eight","hours":5.00,"note":"Seven layers, and crisp corners.","needs":[{"options":["ragu"],"chosen":"ragu"},{"options":["pasta"],"chosen":"pasta"}]},{"id":"pizza","name":"Neapolitan pizza","hours":6.00,"note":"A blistered rim and a soft middle.","needs":[{"options":["tomato"],"chosen":"tomato"},{"options":["stretch"],"chosen":"stretch"}]},{"id":"loaf","name":"Country loaf","hours":6.00,"note":"A crust that sings as it cools.","needs":[{"options":["shape"],"chosen":"shape"},{"options":["starter"],"chosen":"starter"}]}]},"known":["knife","season","weigh"],"goals":[{"skill":"ramen","color":1},{"skill":"lasagne","color":2}],"weekly_hours":4}
