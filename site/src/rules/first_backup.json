{"plan":{"name":"Test run","base":"Coast","departure":"2026-12-01","loaded":50000,"dry_tonnes":40,"requested":20000,"route":[{"to":"Ridge","km":100,"surface":"firm"},{"to":"Dome","km":200,"surface":"firm"}],"margin_percent":10,"storm_days_in_hand":3,"station_days":2,"guesses":{"drive_km":100,"drive_liters":5100,"camp_liters":100,"storm_liters":200}},"entries":[{"activity":{"drive":{"km":300,"surface":"firm","heading":"outbound"}},"burned":15000,"left_in_depot":2000,"delivered":0,"short_pickups":[],"note":""},{"activity":"storm","burned":200,"left_in_depot":0,"delivered":0,"short_pickups":[],"note":""},{"activity":"halt","burned":100,"left_in_depot":0,"delivered":20000,"short_pickups":[],"note":""},{"activity":{"drive":{"km":100,"surface":"firm","heading":"homeward"}},"burned":3000,"left_in_depot":0,"delivered":0,"short_pickups":[{"laid_on":1,"recovered":1500}],"note":""}]}
