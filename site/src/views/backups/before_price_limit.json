{"yachts":{"kalypso":{"name":"Kalypso","model":"Sun Odyssey 380","sheet":{"parts":[],"notes":[],"lockers":[],"set_aside":[]},"terms":{"launched":"2020-03-01","deposit":2000.00,"tank":130,"fuel_price":1689.00,"inventory":[[1,{"name":"Fenders","quantity":6,"home":"on_deck","is_bulky":true,"price":55.00,"bought":"2025-07-01","life":5}],[2,{"name":"Boathook","quantity":1,"home":"on_deck","is_bulky":true,"price":40.00,"bought":"2025-07-01","life":5}],[3,{"name":"Dinghy","quantity":1,"home":"on_deck","is_bulky":true,"price":1100.00,"bought":"2025-07-01","life":7}],[4,{"name":"Outboard motor","quantity":1,"home":"on_deck","is_bulky":true,"price":950.00,"bought":"2025-07-01","life":8}],[5,{"name":"Kedge anchor","quantity":1,"home":"anchor_locker","is_bulky":true,"price":240.00,"bought":"2025-07-01","life":15}],[6,{"name":"Long shore line","quantity":1,"home":"anchor_locker","is_bulky":true,"price":120.00,"bought":"2025-07-01","life":5}],[7,{"name":"Mooring lines","quantity":4,"home":"port_locker","is_bulky":true,"price":45.00,"bought":"2025-07-01","life":4}],[8,{"name":"Shore power cable","quantity":1,"home":"port_locker","is_bulky":true,"price":85.00,"bought":"2025-07-01","life":6}],[9,{"name":"Winch handles","quantity":2,"home":"starboard_locker","is_bulky":false,"price":90.00,"bought":"2025-07-01","life":10}],[10,{"name":"Snorkel sets","quantity":4,"home":"starboard_locker","is_bulky":true,"price":30.00,"bought":"2025-07-01","life":3}],[11,{"name":"Binoculars","quantity":1,"home":"chart_table","is_bulky":false,"price":160.00,"bought":"2025-07-01","life":10}],[12,{"name":"Handheld radio","quantity":1,"home":"chart_table","is_bulky":false,"price":180.00,"bought":"2025-07-01","life":6}],[13,{"name":"Wine glasses","quantity":8,"home":"galley_drawers","is_bulky":false,"price":4.00,"bought":"2025-07-01","life":3}],[14,{"name":"Briki coffee pot","quantity":1,"home":"galley_drawers","is_bulky":false,"price":18.00,"bought":"2025-07-01","life":6}],[15,{"name":"Lifejackets","quantity":8,"home":"cabins","is_bulky":true,"price":75.00,"bought":"2025-07-01","life":10}],[16,{"name":"Towels","quantity":8,"home":"cabins","is_bulky":true,"price":12.00,"bought":"2025-07-01","life":3}]],"part_prices":[],"next_gear_id":17,"taken_off":[]},"log":[{"day":"2027-02-22","event":{"inspection":{"occasion":"departure","survey":{"parts":[["mainsail",{"seen":"sound"}],["genoa",{"seen":"sound"}],["mast",{"seen":"sound"}],["keel",{"seen":"sound"}],["rudder",{"seen":"sound"}],["bow",{"seen":"sound"}],["port_bow",{"seen":"sound"}],["port_quarter",{"seen":"sound"}],["transom",{"seen":"sound"}],["starboard_quarter",{"seen":"sound"}],["starboard_bow",{"seen":"sound"}],["coachroof",{"seen":"sound"}],["cockpit",{"seen":"sound"}],["fore_cabin",{"seen":"sound"}],["saloon",{"seen":"sound"}],["galley",{"seen":"sound"}],["heads",{"seen":"sound"}],["aft_cabins",{"seen":"sound"}],["engine",{"seen":"sound"}]],"notes":[],"lockers":[["on_deck",{"seen":[[1,6],[2,1],[3,1],[4,1]]}],["anchor_locker",{"seen":[[5,1],[6,1]]}],["port_locker",{"seen":[[7,4],[8,1]]}],["starboard_locker",{"seen":[[9,2],[10,4]]}],["chart_table",{"seen":[[11,1],[12,1]]}],["galley_drawers",{"seen":[[13,8],[14,1]]}],["cabins",{"seen":[[15,8],[16,8]]}]],"fuel":{"seen":8},"set_aside":[]},"inventory":[[1,{"name":"Fenders","quantity":6,"home":"on_deck","is_bulky":true,"price":55.00,"bought":"2025-07-01","life":5}],[2,{"name":"Boathook","quantity":1,"home":"on_deck","is_bulky":true,"price":40.00,"bought":"2025-07-01","life":5}],[3,{"name":"Dinghy","quantity":1,"home":"on_deck","is_bulky":true,"price":1100.00,"bought":"2025-07-01","life":7}],[4,{"name":"Outboard motor","quantity":1,"home":"on_deck","is_bulky":true,"price":950.00,"bought":"2025-07-01","life":8}],[5,{"name":"Kedge anchor","quantity":1,"home":"anchor_locker","is_bulky":true,"price":240.00,"bought":"2025-07-01","life":15}],[6,{"name":"Long shore line","quantity":1,"home":"anchor_locker","is_bulky":true,"price":120.00,"bought":"2025-07-01","life":5}],[7,{"name":"Mooring lines","quantity":4,"home":"port_locker","is_bulky":true,"price":45.00,"bought":"2025-07-01","life":4}],[8,{"name":"Shore power cable","quantity":1,"home":"port_locker","is_bulky":true,"price":85.00,"bought":"2025-07-01","life":6}],[9,{"name":"Winch handles","quantity":2,"home":"starboard_locker","is_bulky":false,"price":90.00,"bought":"2025-07-01","life":10}],[10,{"name":"Snorkel sets","quantity":4,"home":"starboard_locker","is_bulky":true,"price":30.00,"bought":"2025-07-01","life":3}],[11,{"name":"Binoculars","quantity":1,"home":"chart_table","is_bulky":false,"price":160.00,"bought":"2025-07-01","life":10}],[12,{"name":"Handheld radio","quantity":1,"home":"chart_table","is_bulky":false,"price":180.00,"bought":"2025-07-01","life":6}],[13,{"name":"Wine glasses","quantity":8,"home":"galley_drawers","is_bulky":false,"price":4.00,"bought":"2025-07-01","life":3}],[14,{"name":"Briki coffee pot","quantity":1,"home":"galley_drawers","is_bulky":false,"price":18.00,"bought":"2025-07-01","life":6}],[15,{"name":"Lifejackets","quantity":8,"home":"cabins","is_bulky":true,"price":75.00,"bought":"2025-07-01","life":10}],[16,{"name":"Towels","quantity":8,"home":"cabins","is_bulky":true,"price":12.00,"bought":"2025-07-01","life":3}]],"signers":{"checker":"Eleni Pappa","skipper":"Claire Dubois","ink":[]}}}},{"day":"2027-03-01","event":{"inspection":{"occasion":{"handback":0},"survey":{"parts":[["port_quarter",{"seen":"moderate"}],["mainsail",{"seen":"sound"}],["genoa",{"seen":"sound"}],["mast",{"seen":"sound"}],["keel",{"seen":"sound"}],["rudder",{"seen":"sound"}],["bow",{"seen":"sound"}],["port_bow",{"seen":"sound"}],["transom",{"seen":"sound"}],["starboard_quarter",{"seen":"sound"}],["starboard_bow",{"seen":"sound"}],["coachroof",{"seen":"sound"}],["cockpit",{"seen":"sound"}],["fore_cabin",{"seen":"sound"}],["saloon",{"seen":"sound"}],["galley",{"seen":"sound"}],["heads",{"seen":"sound"}],["aft_cabins",{"seen":"sound"}],["engine",{"seen":"sound"}]],"notes":[["port_quarter","Gelcoat cracked at the rubbing strake"]],"lockers":[["on_deck",{"seen":[[1,6],[2,0],[3,1],[4,1]]}],["anchor_locker",{"seen":[[5,1],[6,1]]}],["port_locker",{"seen":[[7,4],[8,1]]}],["starboard_locker",{"seen":[[9,2],[10,4]]}],["chart_table",{"seen":[[11,1],[12,1]]}],["galley_drawers",{"seen":[[13,8],[14,1]]}],["cabins",{"seen":[[15,8],[16,8]]}]],"fuel":{"seen":6},"set_aside":[]},"inventory":[[1,{"name":"Fenders","quantity":6,"home":"on_deck","is_bulky":true,"price":55.00,"bought":"2025-07-01","life":5}],[2,{"name":"Boathook","quantity":1,"home":"on_deck","is_bulky":true,"price":40.00,"bought":"2025-07-01","life":5}],[3,{"name":"Dinghy","quantity":1,"home":"on_deck","is_bulky":true,"price":1100.00,"bought":"2025-07-01","life":7}],[4,{"name":"Outboard motor","quantity":1,"home":"on_deck","is_bulky":true,"price":950.00,"bought":"2025-07-01","life":8}],[5,{"name":"Kedge anchor","quantity":1,"home":"anchor_locker","is_bulky":true,"price":240.00,"bought":"2025-07-01","life":15}],[6,{"name":"Long shore line","quantity":1,"home":"anchor_locker","is_bulky":true,"price":120.00,"bought":"2025-07-01","life":5}],[7,{"name":"Mooring lines","quantity":4,"home":"port_locker","is_bulky":true,"price":45.00,"bought":"2025-07-01","life":4}],[8,{"name":"Shore power cable","quantity":1,"home":"port_locker","is_bulky":true,"price":85.00,"bought":"2025-07-01","life":6}],[9,{"name":"Winch handles","quantity":2,"home":"starboard_locker","is_bulky":false,"price":90.00,"bought":"2025-07-01","life":10}],[10,{"name":"Snorkel sets","quantity":4,"home":"starboard_locker","is_bulky":true,"price":30.00,"bought":"2025-07-01","life":3}],[11,{"name":"Binoculars","quantity":1,"home":"chart_table","is_bulky":false,"price":160.00,"bought":"2025-07-01","life":10}],[12,{"name":"Handheld radio","quantity":1,"home":"chart_table","is_bulky":false,"price":180.00,"bought":"2025-07-01","life":6}],[13,{"name":"Wine glasses","quantity":8,"home":"galley_drawers","is_bulky":false,"price":4.00,"bought":"2025-07-01","life":3}],[14,{"name":"Briki coffee pot","quantity":1,"home":"galley_drawers","is_bulky":false,"price":18.00,"bought":"2025-07-01","life":6}],[15,{"name":"Lifejackets","quantity":8,"home":"cabins","is_bulky":true,"price":75.00,"bought":"2025-07-01","life":10}],[16,{"name":"Towels","quantity":8,"home":"cabins","is_bulky":true,"price":12.00,"bought":"2025-07-01","life":3}]],"signers":{"checker":"Eleni Pappa","skipper":"Claire Dubois","ink":[]}}}},{"day":"2027-03-01","event":{"inspection":{"occasion":"departure","survey":{"parts":[["mainsail",{"seen":"sound"}],["genoa",{"seen":"sound"}],["mast",{"seen":"sound"}],["keel",{"seen":"sound"}],["rudder",{"seen":"sound"}],["bow",{"seen":"sound"}],["port_bow",{"seen":"sound"}],["port_quarter",{"seen":"moderate"}],["transom",{"seen":"sound"}],["starboard_quarter",{"seen":"sound"}],["starboard_bow",{"seen":"sound"}],["coachroof",{"seen":"sound"}],["cockpit",{"seen":"sound"}],["fore_cabin",{"seen":"sound"}],["saloon",{"seen":"sound"}],["galley",{"seen":"sound"}],["heads",{"seen":"sound"}],["aft_cabins",{"seen":"sound"}],["engine",{"seen":"sound"}]],"notes":[],"lockers":[["on_deck",{"seen":[[1,6],[2,0],[3,1],[4,1]]}],["anchor_locker",{"seen":[[5,1],[6,1]]}],["port_locker",{"seen":[[7,4],[8,1]]}],["starboard_locker",{"seen":[[9,2],[10,4]]}],["chart_table",{"seen":[[11,1],[12,1]]}],["galley_drawers",{"seen":[[13,8],[14,1]]}],["cabins",{"seen":[[15,8],[16,8]]}]],"fuel":{"seen":8},"set_aside":[]},"inventory":[[1,{"name":"Fenders","quantity":6,"home":"on_deck","is_bulky":true,"price":55.00,"bought":"2025-07-01","life":5}],[2,{"name":"Boathook","quantity":1,"home":"on_deck","is_bulky":true,"price":40.00,"bought":"2025-07-01","life":5}],[3,{"name":"Dinghy","quantity":1,"home":"on_deck","is_bulky":true,"price":1100.00,"bought":"2025-07-01","life":7}],[4,{"name":"Outboard motor","quantity":1,"home":"on_deck","is_bulky":true,"price":950.00,"bought":"2025-07-01","life":8}],[5,{"name":"Kedge anchor","quantity":1,"home":"anchor_locker","is_bulky":true,"price":240.00,"bought":"2025-07-01","life":15}],[6,{"name":"Long shore line","quantity":1,"home":"anchor_locker","is_bulky":true,"price":120.00,"bought":"2025-07-01","life":5}],[7,{"name":"Mooring lines","quantity":4,"home":"port_locker","is_bulky":true,"price":45.00,"bought":"2025-07-01","life":4}],[8,{"name":"Shore power cable","quantity":1,"home":"port_locker","is_bulky":true,"price":85.00,"bought":"2025-07-01","life":6}],[9,{"name":"Winch handles","quantity":2,"home":"starboard_locker","is_bulky":false,"price":90.00,"bought":"2025-07-01","life":10}],[10,{"name":"Snorkel sets","quantity":4,"home":"starboard_locker","is_bulky":true,"price":30.00,"bought":"2025-07-01","life":3}],[11,{"name":"Binoculars","quantity":1,"home":"chart_table","is_bulky":false,"price":160.00,"bought":"2025-07-01","life":10}],[12,{"name":"Handheld radio","quantity":1,"home":"chart_table","is_bulky":false,"price":180.00,"bought":"2025-07-01","life":6}],[13,{"name":"Wine glasses","quantity":8,"home":"galley_drawers","is_bulky":false,"price":4.00,"bought":"2025-07-01","life":3}],[14,{"name":"Briki coffee pot","quantity":1,"home":"galley_drawers","is_bulky":false,"price":18.00,"bought":"2025-07-01","life":6}],[15,{"name":"Lifejackets","quantity":8,"home":"cabins","is_bulky":true,"price":75.00,"bought":"2025-07-01","life":10}],[16,{"name":"Towels","quantity":8,"home":"cabins","is_bulky":true,"price":12.00,"bought":"2025-07-01","life":3}]],"signers":{"checker":"Eleni","skipper":"Sam Reyes","ink":[]}}}},{"day":"2027-03-01","event":{"inspection":{"occasion":{"handback":1},"survey":{"parts":[["mainsail",{"seen":"sound"}],["genoa",{"seen":"sound"}],["mast",{"seen":"sound"}],["keel",{"seen":"sound"}],["rudder",{"seen":"sound"}],["bow",{"seen":"sound"}],["port_bow",{"seen":"sound"}],["port_quarter",{"seen":"moderate"}],["transom",{"seen":"sound"}],["starboard_quarter",{"seen":"sound"}],["starboard_bow",{"seen":"sound"}],["coachroof",{"seen":"sound"}],["cockpit",{"seen":"sound"}],["fore_cabin",{"seen":"sound"}],["saloon",{"seen":"sound"}],["galley",{"seen":"sound"}],["heads",{"seen":"sound"}],["aft_cabins",{"seen":"sound"}],["engine",{"seen":"sound"}]],"notes":[],"lockers":[["on_deck",{"seen":[[1,6],[2,0],[3,1],[4,1]]}],["anchor_locker",{"seen":[[5,1],[6,1]]}],["port_locker",{"seen":[[7,4],[8,1]]}],["starboard_locker",{"seen":[[9,2],[10,4]]}],["chart_table",{"seen":[[11,1],[12,1]]}],["galley_drawers",{"seen":[[13,8],[14,1]]}],["cabins",{"seen":[[15,8],[16,8]]}]],"fuel":{"seen":7},"set_aside":[]},"inventory":[[1,{"name":"Fenders","quantity":6,"home":"on_deck","is_bulky":true,"price":55.00,"bought":"2025-07-01","life":5}],[2,{"name":"Boathook","quantity":1,"home":"on_deck","is_bulky":true,"price":40.00,"bought":"2025-07-01","life":5}],[3,{"name":"Dinghy","quantity":1,"home":"on_deck","is_bulky":true,"price":1100.00,"bought":"2025-07-01","life":7}],[4,{"name":"Outboard motor","quantity":1,"home":"on_deck","is_bulky":true,"price":950.00,"bought":"2025-07-01","life":8}],[5,{"name":"Kedge anchor","quantity":1,"home":"anchor_locker","is_bulky":true,"price":240.00,"bought":"2025-07-01","life":15}],[6,{"name":"Long shore line","quantity":1,"home":"anchor_locker","is_bulky":true,"price":120.00,"bought":"2025-07-01","life":5}],[7,{"name":"Mooring lines","quantity":4,"home":"port_locker","is_bulky":true,"price":45.00,"bought":"2025-07-01","life":4}],[8,{"name":"Shore power cable","quantity":1,"home":"port_locker","is_bulky":true,"price":85.00,"bought":"2025-07-01","life":6}],[9,{"name":"Winch handles","quantity":2,"home":"starboard_locker","is_bulky":false,"price":90.00,"bought":"2025-07-01","life":10}],[10,{"name":"Snorkel sets","quantity":4,"home":"starboard_locker","is_bulky":true,"price":30.00,"bought":"2025-07-01","life":3}],[11,{"name":"Binoculars","quantity":1,"home":"chart_table","is_bulky":false,"price":160.00,"bought":"2025-07-01","life":10}],[12,{"name":"Handheld radio","quantity":1,"home":"chart_table","is_bulky":false,"price":180.00,"bought":"2025-07-01","life":6}],[13,{"name":"Wine glasses","quantity":8,"home":"galley_drawers","is_bulky":false,"price":4.00,"bought":"2025-07-01","life":3}],[14,{"name":"Briki coffee pot","quantity":1,"home":"galley_drawers","is_bulky":false,"price":18.00,"bought":"2025-07-01","life":6}],[15,{"name":"Lifejackets","quantity":8,"home":"cabins","is_bulky":true,"price":75.00,"bought":"2025-07-01","life":10}],[16,{"name":"Towels","quantity":8,"home":"cabins","is_bulky":true,"price":12.00,"bought":"2025-07-01","life":3}]],"signers":{"checker":"Eleni","skipper":"Sam Reyes","ink":[]}}}}],"statements":[{"skipper":"Claire Dubois","left_on":"2027-02-22","returned_on":"2027-03-01","deposit":2000.00,"corrections":[],"lines":[{"finding":{"subject":{"part":"port_quarter"},"verdict":"new_damage","cost":640.00,"share":72},"title":"Port quarter","reason":"Sound at departure, now moderate damage. Noted: “Gelcoat cracked at the rubbing strake”. €640.00 × 72% at 6 years 11 months old.","objection":{"text":"Another yacht hit us while we were moored at Sivota. We have her name."}},{"finding":{"subject":{"gear":2},"verdict":"missing","cost":40.00,"share":74},"title":"Boathook","reason":"1 at departure, 0 found now. 1 × €40.00 × 74% at 1 year 7 months old."},{"finding":{"subject":"fuel","verdict":"fuel_short","cost":62.40,"share":100},"title":"Fuel","reason":"Full at departure, ¾ now. 32 litres × €1.95."}],"holds":[],"remarks":"","follow_ups":[]},{"skipper":"Sam Reyes","left_on":"2027-03-01","returned_on":"2027-03-01","deposit":2000.00,"corrections":[],"lines":[{"finding":{"subject":{"part":"port_quarter"},"verdict":"already_recorded","cost":0.00,"share":100},"title":"Port quarter","reason":"Moderate damage was signed for on 1 Mar 2027, and no worse now."},{"finding":{"subject":{"gear":2},"verdict":"already_recorded","cost":0.00,"share":100},"title":"Boathook","reason":"0 at departure, 0 found now. She left short of her usual 1."},{"finding":{"subject":"fuel","verdict":"fuel_short","cost":27024.00,"share":100},"title":"Fuel","reason":"Full at departure, ⅞ now. 16 litres × €1,689.00."}],"holds":[],"remarks":"","follow_ups":[]}],"past_headings":[{"name":"Kalypso","model":"Sun Odyssey 380"}],"later_sheet":{"parts":[],"notes":[],"lockers":[],"set_aside":[]},"last_terms":{"launched":"2020-03-01","deposit":2000.00,"tank":130,"fuel_price":1689.00,"inventory":[[1,{"name":"Fenders","quantity":6,"home":"on_deck","is_bulky":true,"price":55.00,"bought":"2025-07-01","life":5}],[2,{"name":"Boathook","quantity":1,"home":"on_deck","is_bulky":true,"price":40.00,"bought":"2025-07-01","life":5}],[3,{"name":"Dinghy","quantity":1,"home":"on_deck","is_bulky":true,"price":1100.00,"bought":"2025-07-01","life":7}],[4,{"name":"Outboard motor","quantity":1,"home":"on_deck","is_bulky":true,"price":950.00,"bought":"2025-07-01","life":8}],[5,{"name":"Kedge anchor","quantity":1,"home":"anchor_locker","is_bulky":true,"price":240.00,"bought":"2025-07-01","life":15}],[6,{"name":"Long shore line","quantity":1,"home":"anchor_locker","is_bulky":true,"price":120.00,"bought":"2025-07-01","life":5}],[7,{"name":"Mooring lines","quantity":4,"home":"port_locker","is_bulky":true,"price":45.00,"bought":"2025-07-01","life":4}],[8,{"name":"Shore power cable","quantity":1,"home":"port_locker","is_bulky":true,"price":85.00,"bought":"2025-07-01","life":6}],[9,{"name":"Winch handles","quantity":2,"home":"starboard_locker","is_bulky":false,"price":90.00,"bought":"2025-07-01","life":10}],[10,{"name":"Snorkel sets","quantity":4,"home":"starboard_locker","is_bulky":true,"price":30.00,"bought":"2025-07-01","life":3}],[11,{"name":"Binoculars","quantity":1,"home":"chart_table","is_bulky":false,"price":160.00,"bought":"2025-07-01","life":10}],[12,{"name":"Handheld radio","quantity":1,"home":"chart_table","is_bulky":false,"price":180.00,"bought":"2025-07-01","life":6}],[13,{"name":"Wine glasses","quantity":8,"home":"galley_drawers","is_bulky":false,"price":4.00,"bought":"2025-07-01","life":3}],[14,{"name":"Briki coffee pot","quantity":1,"home":"galley_drawers","is_bulky":false,"price":18.00,"bought":"2025-07-01","life":6}],[15,{"name":"Lifejackets","quantity":8,"home":"cabins","is_bulky":true,"price":75.00,"bought":"2025-07-01","life":10}],[16,{"name":"Towels","quantity":8,"home":"cabins","is_bulky":true,"price":12.00,"bought":"2025-07-01","life":3}]],"part_prices":[],"next_gear_id":17,"taken_off":[]}},"meltemi":{"name":"Meltemi","model":"Bavaria C42","sheet":{"parts":[],"notes":[],"lockers":[],"set_aside":[]},"terms":{"launched":"2024-09-01","deposit":3000.00,"tank":210,"fuel_price":1.95,"inventory":[[1,{"name":"Fenders","quantity":6,"home":"on_deck","is_bulky":true,"price":55.00,"bought":"2025-07-01","life":5}],[2,{"name":"Boathook","quantity":1,"home":"on_deck","is_bulky":true,"price":40.00,"bought":"2025-07-01","life":5}],[3,{"name":"Dinghy","quantity":1,"home":"on_deck","is_bulky":true,"price":1100.00,"bought":"2025-07-01","life":7}],[4,{"name":"Outboard motor","quantity":1,"home":"on_deck","is_bulky":true,"price":950.00,"bought":"2025-07-01","life":8}],[5,{"name":"Kedge anchor","quantity":1,"home":"anchor_locker","is_bulky":true,"price":240.00,"bought":"2025-07-01","life":15}],[6,{"name":"Long shore line","quantity":1,"home":"anchor_locker","is_bulky":true,"price":120.00,"bought":"2025-07-01","life":5}],[7,{"name":"Mooring lines","quantity":4,"home":"port_locker","is_bulky":true,"price":45.00,"bought":"2025-07-01","life":4}],[8,{"name":"Shore power cable","quantity":1,"home":"port_locker","is_bulky":true,"price":85.00,"bought":"2025-07-01","life":6}],[9,{"name":"Winch handles","quantity":2,"home":"starboard_locker","is_bulky":false,"price":90.00,"bought":"2025-07-01","life":10}],[10,{"name":"Snorkel sets","quantity":4,"home":"starboard_locker","is_bulky":true,"price":30.00,"bought":"2025-07-01","life":3}],[11,{"name":"Binoculars","quantity":1,"home":"chart_table","is_bulky":false,"price":160.00,"bought":"2025-07-01","life":10}],[12,{"name":"Handheld radio","quantity":1,"home":"chart_table","is_bulky":false,"price":180.00,"bought":"2025-07-01","life":6}],[13,{"name":"Wine glasses","quantity":8,"home":"galley_drawers","is_bulky":false,"price":4.00,"bought":"2025-07-01","life":3}],[14,{"name":"Briki coffee pot","quantity":1,"home":"galley_drawers","is_bulky":false,"price":18.00,"bought":"2025-07-01","life":6}],[15,{"name":"Lifejackets","quantity":8,"home":"cabins","is_bulky":true,"price":75.00,"bought":"2025-07-01","life":10}],[16,{"name":"Towels","quantity":8,"home":"cabins","is_bulky":true,"price":12.00,"bought":"2025-07-01","life":3}]],"part_prices":[],"next_gear_id":17,"taken_off":[]},"log":[{"day":"2027-02-15","event":{"inspection":{"occasion":"departure","survey":{"parts":[["mainsail",{"seen":"sound"}],["genoa",{"seen":"sound"}],["mast",{"seen":"sound"}],["keel",{"seen":"sound"}],["rudder",{"seen":"sound"}],["bow",{"seen":"sound"}],["port_bow",{"seen":"sound"}],["port_quarter",{"seen":"sound"}],["transom",{"seen":"sound"}],["starboard_quarter",{"seen":"sound"}],["starboard_bow",{"seen":"sound"}],["coachroof",{"seen":"sound"}],["cockpit",{"seen":"sound"}],["fore_cabin",{"seen":"sound"}],["saloon",{"seen":"sound"}],["galley",{"seen":"sound"}],["heads",{"seen":"sound"}],["aft_cabins",{"seen":"sound"}],["engine",{"seen":"sound"}]],"notes":[],"lockers":[["on_deck",{"seen":[[1,6],[2,1],[3,1],[4,1]]}],["anchor_locker",{"seen":[[5,1],[6,1]]}],["port_locker",{"seen":[[7,4],[8,1]]}],["starboard_locker",{"seen":[[9,2],[10,4]]}],["chart_table",{"seen":[[11,1],[12,1]]}],["galley_drawers",{"seen":[[13,8],[14,1]]}],["cabins",{"seen":[[15,8],[16,8]]}]],"fuel":{"seen":8},"set_aside":[]},"inventory":[[1,{"name":"Fenders","quantity":6,"home":"on_deck","is_bulky":true,"price":55.00,"bought":"2025-07-01","life":5}],[2,{"name":"Boathook","quantity":1,"home":"on_deck","is_bulky":true,"price":40.00,"bought":"2025-07-01","life":5}],[3,{"name":"Dinghy","quantity":1,"home":"on_deck","is_bulky":true,"price":1100.00,"bought":"2025-07-01","life":7}],[4,{"name":"Outboard motor","quantity":1,"home":"on_deck","is_bulky":true,"price":950.00,"bought":"2025-07-01","life":8}],[5,{"name":"Kedge anchor","quantity":1,"home":"anchor_locker","is_bulky":true,"price":240.00,"bought":"2025-07-01","life":15}],[6,{"name":"Long shore line","quantity":1,"home":"anchor_locker","is_bulky":true,"price":120.00,"bought":"2025-07-01","life":5}],[7,{"name":"Mooring lines","quantity":4,"home":"port_locker","is_bulky":true,"price":45.00,"bought":"2025-07-01","life":4}],[8,{"name":"Shore power cable","quantity":1,"home":"port_locker","is_bulky":true,"price":85.00,"bought":"2025-07-01","life":6}],[9,{"name":"Winch handles","quantity":2,"home":"starboard_locker","is_bulky":false,"price":90.00,"bought":"2025-07-01","life":10}],[10,{"name":"Snorkel sets","quantity":4,"home":"starboard_locker","is_bulky":true,"price":30.00,"bought":"2025-07-01","life":3}],[11,{"name":"Binoculars","quantity":1,"home":"chart_table","is_bulky":false,"price":160.00,"bought":"2025-07-01","life":10}],[12,{"name":"Handheld radio","quantity":1,"home":"chart_table","is_bulky":false,"price":180.00,"bought":"2025-07-01","life":6}],[13,{"name":"Wine glasses","quantity":8,"home":"galley_drawers","is_bulky":false,"price":4.00,"bought":"2025-07-01","life":3}],[14,{"name":"Briki coffee pot","quantity":1,"home":"galley_drawers","is_bulky":false,"price":18.00,"bought":"2025-07-01","life":6}],[15,{"name":"Lifejackets","quantity":8,"home":"cabins","is_bulky":true,"price":75.00,"bought":"2025-07-01","life":10}],[16,{"name":"Towels","quantity":8,"home":"cabins","is_bulky":true,"price":12.00,"bought":"2025-07-01","life":3}]],"signers":{"checker":"Eleni Pappa","skipper":"Pieter de Wit","ink":[]}}}},{"day":"2027-02-22","event":{"inspection":{"occasion":{"handback":0},"survey":{"parts":[["bow",{"seen":"light"}],["mainsail",{"seen":"wear"}],["genoa",{"seen":"sound"}],["mast",{"seen":"sound"}],["keel",{"seen":"sound"}],["rudder",{"seen":"sound"}],["port_bow",{"seen":"sound"}],["port_quarter",{"seen":"sound"}],["transom",{"seen":"sound"}],["starboard_quarter",{"seen":"sound"}],["starboard_bow",{"seen":"sound"}],["coachroof",{"seen":"sound"}],["cockpit",{"seen":"sound"}],["fore_cabin",{"seen":"sound"}],["saloon",{"seen":"sound"}],["galley",{"seen":"sound"}],["heads",{"seen":"sound"}],["aft_cabins",{"seen":"sound"}],["engine",{"seen":"sound"}]],"notes":[["bow","Pulpit scraped"],["mainsail",""]],"lockers":[["on_deck",{"seen":[[1,6],[2,1],[3,1],[4,1]]}],["anchor_locker",{"seen":[[5,1],[6,1]]}],["port_locker",{"seen":[[7,4],[8,1]]}],["starboard_locker",{"seen":[[9,2],[10,4]]}],["chart_table",{"seen":[[11,1],[12,1]]}],["galley_drawers",{"seen":[[13,8],[14,1]]}],["cabins",{"seen":[[15,8],[16,8]]}]],"fuel":{"seen":8},"set_aside":[]},"inventory":[[1,{"name":"Fenders","quantity":6,"home":"on_deck","is_bulky":true,"price":55.00,"bought":"2025-07-01","life":5}],[2,{"name":"Boathook","quantity":1,"home":"on_deck","is_bulky":true,"price":40.00,"bought":"2025-07-01","life":5}],[3,{"name":"Dinghy","quantity":1,"home":"on_deck","is_bulky":true,"price":1100.00,"bought":"2025-07-01","life":7}],[4,{"name":"Outboard motor","quantity":1,"home":"on_deck","is_bulky":true,"price":950.00,"bought":"2025-07-01","life":8}],[5,{"name":"Kedge anchor","quantity":1,"home":"anchor_locker","is_bulky":true,"price":240.00,"bought":"2025-07-01","life":15}],[6,{"name":"Long shore line","quantity":1,"home":"anchor_locker","is_bulky":true,"price":120.00,"bought":"2025-07-01","life":5}],[7,{"name":"Mooring lines","quantity":4,"home":"port_locker","is_bulky":true,"price":45.00,"bought":"2025-07-01","life":4}],[8,{"name":"Shore power cable","quantity":1,"home":"port_locker","is_bulky":true,"price":85.00,"bought":"2025-07-01","life":6}],[9,{"name":"Winch handles","quantity":2,"home":"starboard_locker","is_bulky":false,"price":90.00,"bought":"2025-07-01","life":10}],[10,{"name":"Snorkel sets","quantity":4,"home":"starboard_locker","is_bulky":true,"price":30.00,"bought":"2025-07-01","life":3}],[11,{"name":"Binoculars","quantity":1,"home":"chart_table","is_bulky":false,"price":160.00,"bought":"2025-07-01","life":10}],[12,{"name":"Handheld radio","quantity":1,"home":"chart_table","is_bulky":false,"price":180.00,"bought":"2025-07-01","life":6}],[13,{"name":"Wine glasses","quantity":8,"home":"galley_drawers","is_bulky":false,"price":4.00,"bought":"2025-07-01","life":3}],[14,{"name":"Briki coffee pot","quantity":1,"home":"galley_drawers","is_bulky":false,"price":18.00,"bought":"2025-07-01","life":6}],[15,{"name":"Lifejackets","quantity":8,"home":"cabins","is_bulky":true,"price":75.00,"bought":"2025-07-01","life":10}],[16,{"name":"Towels","quantity":8,"home":"cabins","is_bulky":true,"price":12.00,"bought":"2025-07-01","life":3}]],"signers":{"checker":"Eleni Pappa","skipper":"Pieter de Wit","ink":[]}}}},{"day":"2027-02-22","event":{"inspection":{"occasion":"departure","survey":{"parts":[["mainsail",{"seen":"wear"}],["genoa",{"seen":"sound"}],["mast",{"seen":"sound"}],["keel",{"seen":"sound"}],["rudder",{"seen":"sound"}],["bow",{"seen":"light"}],["port_bow",{"seen":"sound"}],["port_quarter",{"seen":"sound"}],["transom",{"seen":"sound"}],["starboard_quarter",{"seen":"sound"}],["starboard_bow",{"seen":"sound"}],["coachroof",{"seen":"sound"}],["cockpit",{"seen":"sound"}],["fore_cabin",{"seen":"sound"}],["saloon",{"seen":"sound"}],["galley",{"seen":"sound"}],["heads",{"seen":"sound"}],["aft_cabins",{"seen":"sound"}],["engine",{"seen":"sound"}]],"notes":[],"lockers":[["on_deck",{"seen":[[1,6],[2,1],[3,1],[4,1]]}],["anchor_locker",{"seen":[[5,1],[6,1]]}],["port_locker",{"seen":[[7,4],[8,1]]}],["starboard_locker",{"seen":[[9,2],[10,4]]}],["chart_table",{"seen":[[11,1],[12,1]]}],["galley_drawers",{"seen":[[13,8],[14,1]]}],["cabins",{"seen":[[15,8],[16,8]]}]],"fuel":{"seen":8},"set_aside":[]},"inventory":[[1,{"name":"Fenders","quantity":6,"home":"on_deck","is_bulky":true,"price":55.00,"bought":"2025-07-01","life":5}],[2,{"name":"Boathook","quantity":1,"home":"on_deck","is_bulky":true,"price":40.00,"bought":"2025-07-01","life":5}],[3,{"name":"Dinghy","quantity":1,"home":"on_deck","is_bulky":true,"price":1100.00,"bought":"2025-07-01","life":7}],[4,{"name":"Outboard motor","quantity":1,"home":"on_deck","is_bulky":true,"price":950.00,"bought":"2025-07-01","life":8}],[5,{"name":"Kedge anchor","quantity":1,"home":"anchor_locker","is_bulky":true,"price":240.00,"bought":"2025-07-01","life":15}],[6,{"name":"Long shore line","quantity":1,"home":"anchor_locker","is_bulky":true,"price":120.00,"bought":"2025-07-01","life":5}],[7,{"name":"Mooring lines","quantity":4,"home":"port_locker","is_bulky":true,"price":45.00,"bought":"2025-07-01","life":4}],[8,{"name":"Shore power cable","quantity":1,"home":"port_locker","is_bulky":true,"price":85.00,"bought":"2025-07-01","life":6}],[9,{"name":"Winch handles","quantity":2,"home":"starboard_locker","is_bulky":false,"price":90.00,"bought":"2025-07-01","life":10}],[10,{"name":"Snorkel sets","quantity":4,"home":"starboard_locker","is_bulky":true,"price":30.00,"bought":"2025-07-01","life":3}],[11,{"name":"Binoculars","quantity":1,"home":"chart_table","is_bulky":false,"price":160.00,"bought":"2025-07-01","life":10}],[12,{"name":"Handheld radio","quantity":1,"home":"chart_table","is_bulky":false,"price":180.00,"bought":"2025-07-01","life":6}],[13,{"name":"Wine glasses","quantity":8,"home":"galley_drawers","is_bulky":false,"price":4.00,"bought":"2025-07-01","life":3}],[14,{"name":"Briki coffee pot","quantity":1,"home":"galley_drawers","is_bulky":false,"price":18.00,"bought":"2025-07-01","life":6}],[15,{"name":"Lifejackets","quantity":8,"home":"cabins","is_bulky":true,"price":75.00,"bought":"2025-07-01","life":10}],[16,{"name":"Towels","quantity":8,"home":"cabins","is_bulky":true,"price":12.00,"bought":"2025-07-01","life":3}]],"signers":{"checker":"Eleni Pappa","skipper":"Tom Okafor","ink":[]}}}},{"day":"2027-03-01","event":{"inspection":{"occasion":{"handback":1},"survey":{"parts":[["fore_cabin",{"skipped":"jammed"}],["mainsail",{"seen":"wear"}],["genoa",{"seen":"sound"}],["mast",{"seen":"sound"}],["keel",{"seen":"sound"}],["rudder",{"seen":"sound"}],["bow",{"seen":"light"}],["port_bow",{"seen":"sound"}],["port_quarter",{"seen":"sound"}],["transom",{"seen":"sound"}],["starboard_quarter",{"seen":"sound"}],["starboard_bow",{"seen":"sound"}],["coachroof",{"seen":"sound"}],["cockpit",{"seen":"sound"}],["saloon",{"seen":"sound"}],["galley",{"seen":"sound"}],["heads",{"seen":"sound"}],["aft_cabins",{"seen":"sound"}],["engine",{"seen":"sound"}]],"notes":[],"lockers":[["cabins",{"seen":[[15,6],[16,8]]}],["on_deck",{"seen":[[1,6],[2,1],[3,1],[4,1]]}],["anchor_locker",{"seen":[[5,1],[6,1]]}],["port_locker",{"seen":[[7,4],[8,1]]}],["starboard_locker",{"seen":[[9,2],[10,4]]}],["chart_table",{"seen":[[11,1],[12,1]]}],["galley_drawers",{"seen":[[13,8],[14,1]]}]],"fuel":{"seen":8},"set_aside":[]},"inventory":[[1,{"name":"Fenders","quantity":6,"home":"on_deck","is_bulky":true,"price":55.00,"bought":"2025-07-01","life":5}],[2,{"name":"Boathook","quantity":1,"home":"on_deck","is_bulky":true,"price":40.00,"bought":"2025-07-01","life":5}],[3,{"name":"Dinghy","quantity":1,"home":"on_deck","is_bulky":true,"price":1100.00,"bought":"2025-07-01","life":7}],[4,{"name":"Outboard motor","quantity":1,"home":"on_deck","is_bulky":true,"price":950.00,"bought":"2025-07-01","life":8}],[5,{"name":"Kedge anchor","quantity":1,"home":"anchor_locker","is_bulky":true,"price":240.00,"bought":"2025-07-01","life":15}],[6,{"name":"Long shore line","quantity":1,"home":"anchor_locker","is_bulky":true,"price":120.00,"bought":"2025-07-01","life":5}],[7,{"name":"Mooring lines","quantity":4,"home":"port_locker","is_bulky":true,"price":45.00,"bought":"2025-07-01","life":4}],[8,{"name":"Shore power cable","quantity":1,"home":"port_locker","is_bulky":true,"price":85.00,"bought":"2025-07-01","life":6}],[9,{"name":"Winch handles","quantity":2,"home":"starboard_locker","is_bulky":false,"price":90.00,"bought":"2025-07-01","life":10}],[10,{"name":"Snorkel sets","quantity":4,"home":"starboard_locker","is_bulky":true,"price":30.00,"bought":"2025-07-01","life":3}],[11,{"name":"Binoculars","quantity":1,"home":"chart_table","is_bulky":false,"price":160.00,"bought":"2025-07-01","life":10}],[12,{"name":"Handheld radio","quantity":1,"home":"chart_table","is_bulky":false,"price":180.00,"bought":"2025-07-01","life":6}],[13,{"name":"Wine glasses","quantity":8,"home":"galley_drawers","is_bulky":false,"price":4.00,"bought":"2025-07-01","life":3}],[14,{"name":"Briki coffee pot","quantity":1,"home":"galley_drawers","is_bulky":false,"price":18.00,"bought":"2025-07-01","life":6}],[15,{"name":"Lifejackets","quantity":8,"home":"cabins","is_bulky":true,"price":75.00,"bought":"2025-07-01","life":10}],[16,{"name":"Towels","quantity":8,"home":"cabins","is_bulky":true,"price":12.00,"bought":"2025-07-01","life":3}]],"signers":{"checker":"Eleni","skipper":"Tom Okafor","ink":[]}}}}],"statements":[{"skipper":"Pieter de Wit","left_on":"2027-02-15","returned_on":"2027-02-22","deposit":3000.00,"corrections":[],"lines":[{"finding":{"subject":{"part":"mainsail"},"verdict":"wear","cost":0.00,"share":100},"title":"Mainsail","reason":"Wear from ordinary use is never charged."},{"finding":{"subject":{"part":"bow"},"verdict":"new_damage","cost":180.00,"share":90},"title":"Bow and anchor","reason":"Sound at departure, now light damage. Noted: “Pulpit scraped”. €180.00 × 90% at 2 years 5 months old."}],"holds":[],"remarks":"","follow_ups":[]},{"skipper":"Tom Okafor","left_on":"2027-02-22","returned_on":"2027-03-01","deposit":3000.00,"corrections":[],"lines":[{"finding":{"subject":{"part":"bow"},"verdict":"already_recorded","cost":0.00,"share":100},"title":"Bow and anchor","reason":"Light damage was signed for on 22 Feb 2027, and no worse now."},{"finding":{"subject":{"part":"fore_cabin"},"verdict":"not_examined","cost":0.00,"share":100},"title":"Fore cabin","reason":"Locked or jammed."},{"finding":{"subject":{"gear":15},"verdict":"missing","cost":150.00,"share":87},"title":"Lifejackets","reason":"8 at departure, 6 found now. 2 × €75.00 × 87% at 1 year 7 months old."}],"holds":[],"remarks":"","follow_ups":[]}],"past_headings":[],"later_sheet":{"parts":[],"notes":[],"lockers":[],"set_aside":[]},"last_terms":{"launched":"2024-09-01","deposit":3000.00,"tank":210,"fuel_price":1.95,"inventory":[[1,{"name":"Fenders","quantity":6,"home":"on_deck","is_bulky":true,"price":55.00,"bought":"2025-07-01","life":5}],[2,{"name":"Boathook","quantity":1,"home":"on_deck","is_bulky":true,"price":40.00,"bought":"2025-07-01","life":5}],[3,{"name":"Dinghy","quantity":1,"home":"on_deck","is_bulky":true,"price":1100.00,"bought":"2025-07-01","life":7}],[4,{"name":"Outboard motor","quantity":1,"home":"on_deck","is_bulky":true,"price":950.00,"bought":"2025-07-01","life":8}],[5,{"name":"Kedge anchor","quantity":1,"home":"anchor_locker","is_bulky":true,"price":240.00,"bought":"2025-07-01","life":15}],[6,{"name":"Long shore line","quantity":1,"home":"anchor_locker","is_bulky":true,"price":120.00,"bought":"2025-07-01","life":5}],[7,{"name":"Mooring lines","quantity":4,"home":"port_locker","is_bulky":true,"price":45.00,"bought":"2025-07-01","life":4}],[8,{"name":"Shore power cable","quantity":1,"home":"port_locker","is_bulky":true,"price":85.00,"bought":"2025-07-01","life":6}],[9,{"name":"Winch handles","quantity":2,"home":"starboard_locker","is_bulky":false,"price":90.00,"bought":"2025-07-01","life":10}],[10,{"name":"Snorkel sets","quantity":4,"home":"starboard_locker","is_bulky":true,"price":30.00,"bought":"2025-07-01","life":3}],[11,{"name":"Binoculars","quantity":1,"home":"chart_table","is_bulky":false,"price":160.00,"bought":"2025-07-01","life":10}],[12,{"name":"Handheld radio","quantity":1,"home":"chart_table","is_bulky":false,"price":180.00,"bought":"2025-07-01","life":6}],[13,{"name":"Wine glasses","quantity":8,"home":"galley_drawers","is_bulky":false,"price":4.00,"bought":"2025-07-01","life":3}],[14,{"name":"Briki coffee pot","quantity":1,"home":"galley_drawers","is_bulky":false,"price":18.00,"bought":"2025-07-01","life":6}],[15,{"name":"Lifejackets","quantity":8,"home":"cabins","is_bulky":true,"price":75.00,"bought":"2025-07-01","life":10}],[16,{"name":"Towels","quantity":8,"home":"cabins","is_bulky":true,"price":12.00,"bought":"2025-07-01","life":3}]],"part_prices":[],"next_gear_id":17,"taken_off":[]}}}}