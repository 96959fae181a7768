name,latitude,longitude
Mooring,-16.762289,146.263923
Turtle Bommie,-16.762633,146.265095
The Pinnacle,-16.763735,146.264514
Anemone Garden,-16.764142,146.262985
Spur & Groove,-16.763057,146.262657
