Electronics
  Audio
    Headphones
    Speakers
    Turntables
  Computers
    Laptops
    Desktops
    Monitors
    Keyboards & Mice
  Gadgets
    Fitness Trackers
    Smart Lights
    MP3 Players
    Drones
  Cell Phones
Home
  Kitchen
    Pots & Pans
    Knives
    Small Appliances
    Lunch Boxes
  Bedroom
    Sheets
    Pillows
    Duvets
  Lamps
  Garden
    Seeds
    Planters
    Hoses
    Hand Tools
Clothing
  Women
    Dresses
    Tops
    Jeans
  Men
    Shirts
    Trousers
    Suits
  Sneakers
  Boots
  Swimwear
Books
  Fiction
  Nonfiction
  Comics
  Cookbooks
Sports
  Bikes
  Yoga Mats
  Running Shoes
  Camping
    Tents
    Sleeping Bags
    Stoves
Office
  Paper
  Pens
  Fax Machines
  Desk Lamps
Toys
  Puzzles
  Board Games
  Dolls
