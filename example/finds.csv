find,context,kind,from,to,description
SF1,101,coin,1862 CE,1876 CE,Copper quarter anna
SF2,101,seal,2450 BCE,2200 BCE,Broken unicorn seal
P1,103,pottery,1900 BCE,1700 BCE,Cemetery H jar with peacocks
SF3,104,bangle,,,Shell bangle with a chevron
P2,104,pottery,2800 BCE,2600 BCE,Worn Kot Diji rim
C1,105,charcoal,2340 BCE,2140 BCE,Calibrated radiocarbon sample
SF4,107,seal,2450 BCE,2200 BCE,Square steatite seal with a zebu
SF5,107,weight,2600 BCE,1900 BCE,Cubical chert weight
P3,108,pottery,2600 BCE,2450 BCE,Black-slipped jar in the brick
P4,109,pottery,2800 BCE,2600 BCE,Kot Diji globular jar
SF6,109,figurine,,,Terracotta bull
P5,111,pottery,3300 BCE,2800 BCE,Hand-built Ravi bowl
SF7,202,seal,2200 BCE,1900 BCE,Long rectangular seal with script only
SF8,204,bead,2600 BCE,1900 BCE,Etched carnelian bead
SF9,204,tablet,2450 BCE,2200 BCE,Moulded faience tablet
P6,301,pottery,2200 BCE,1900 BCE,Pointed-base goblets
SF10,302,figurine,,,"Toy cart, overfired"
P7,304,pottery,2600 BCE,2450 BCE,Perforated jar
