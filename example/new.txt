Books
  Comics
  Fiction
  Nonfiction
  Cookbooks
Clothing
  Men
    Shirts
    Suits
    Trousers
  Shoes
  Swimwear
  Women
    Dresses
    Jeans
    Tops
Fitness
  Bikes
  Wearables
  Yoga & Pilates
Home
  Bedding
    Duvets
    Pillows
    Sheets
  Kitchen
    Air Fryers
    Blenders
    Coffee Makers
    Cookware
    Knives
  Lighting
Office
  Lunch Boxes
  Paper
  Pens
Outdoors
  Camping
    Sleeping Bags
    Stoves
    Tents
  Garden
    Hand Tools
    Hoses
    Planters
    Seeds
  Grills
Tech
  Audio
    Headphones
    Speakers
    Turntables
  Computers
    Desktops
    Keyboards & Mice
    Laptops
    Monitors
  Drones
  Smart Home
  Smartphones
Toys & Games
  Board Games
  Dolls
  Puzzles
