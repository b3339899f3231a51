scene,character,look,start,end
12,Anna,Dry,09:00:00:00,10:00:00:00
13/14,Anna,After the rain,10:00:00:00,12:00:00:00
13/14,Ben,Suit,11:30:00:00,13:00:00:00
