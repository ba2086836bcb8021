# An invented neighborhood.
home 14 Alder Street

# Every place besides the home and the destinations, so that a slip in a name is caught.
place Alder Green
place Canal Bridge
place Exchange
place Harbor
place Hilltop
place Market Square
place Mill Lane
place Museum Quarter
place Northfield Station
place Orchard Road
place Science Park
place Sports Park
place Town Hall

walk 14 Alder Street -3- Mill Lane -4- Corner Bakery
walk 14 Alder Street -5- Alder Green -6- Oak Primary School
walk Alder Green -4- Health Center
walk 14 Alder Street -7- Northfield Station
walk Mill Lane -16- Canal Bridge

line Tram 2
  wait 4
  color #d7263d
  stops Mill Lane -3- Canal Bridge -3- Market Square -2- Town Hall
  stops Town Hall -4- Museum Quarter -5- Harbor

line Bus 17
  wait 6
  stops Alder Green -4- Orchard Road -5- Sports Park -6- Hilltop

line Metro A
  wait 3
  stops Northfield Station -4- Exchange -4- Central Station -6- Science Park -12- Airport

line Metro B
  wait 4
  stops University -7- Exchange -6- General Hospital

line Ferry
  wait 8
  stops Harbor -7- Gull Island Beach

walk Canal Bridge -4- Supermarket
walk Market Square -3- City Library
walk Museum Quarter -3- Art Museum
walk Sports Park -2- Swimming Pool
walk Hilltop -5> Hilltop High School
walk Science Park -4- Work

destination Oak Primary School
destination Health Center
destination Hilltop High School
destination Swimming Pool
destination Work
destination Central Station
destination Airport
destination University
destination General Hospital
destination Corner Bakery
destination Supermarket
destination City Library
destination Art Museum
destination Gull Island Beach
