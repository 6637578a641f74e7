old,new
Headphones,Headphones
Speakers,Speakers
Turntables,Turntables
Laptops,Laptops
Desktops,Desktops
Monitors,Monitors
Keyboards & Mice,Keyboards & Mice
Fitness Trackers,Wearables
Smart Lights,Smart Home
Smart Lights,Lighting
MP3 Players,
Drones,Drones
Cell Phones,Smartphones
Pots & Pans,Cookware
Knives,Knives
Small Appliances,Air Fryers
Small Appliances,Blenders
Small Appliances,Coffee Makers
Lunch Boxes,Lunch Boxes
Sheets,Sheets
Pillows,Pillows
Duvets,Duvets
Lamps,Lighting
Seeds,Seeds
Planters,Planters
Hoses,Hoses
Hand Tools,Hand Tools
Dresses,Dresses
Tops,Tops
Jeans,Jeans
Shirts,Shirts
Trousers,Trousers
Suits,Suits
Sneakers,Shoes
Boots,Shoes
Swimwear,Swimwear
Fiction,Fiction
Nonfiction,Nonfiction
Comics,Comics
Cookbooks,Cookbooks
Bikes,Bikes
Yoga Mats,Yoga & Pilates
Running Shoes,Shoes
Tents,Tents
Sleeping Bags,Sleeping Bags
Stoves,Stoves
Paper,Paper
Pens,Pens
Fax Machines,
Desk Lamps,Lighting
Puzzles,Puzzles
Board Games,Board Games
Dolls,Dolls
