# A row that starts with # is a comment.
home 1 Elm Row
place Mill Lane
place Bridge
place Market
place Harbor
place Towpath

walk 1 Elm Row -3- Mill Lane -2- Bakery
walk Market -2> School

line Tram 2
  wait 4
  color #d7263d
  stops Mill Lane -5- Bridge -2- Market
  stops Market -6- Harbor

destination Bakery
destination School
