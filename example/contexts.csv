context,trench,type,description
100,A,topsoil,Wind-blown silt and brick dust
101,A,pit fill,Loose fill of a brick robbers' trench
102,A,pit cut,Robbers' trench along the line of wall 106
103,A,collapse,Fallen baked brick inside the house
104,A,floor,"Upper floor of the house, patched with brickbats"
105,A,hearth,Keyhole-shaped hearth on the lower floor
106,A,wall,North wall of the house in baked brick
107,A,floor,Lower floor of rammed clay and terracotta nodules
108,A,platform,Mud-brick platform that carries the house and the street
109,A,pit fill,Ashy fill of a bell-shaped storage pit
110,A,pit cut,Bell-shaped storage pit
111,A,occupation,Ash and bone on the first living surface
112,A,natural,Sterile river silt
200,B,topsoil,Wind-blown silt
201,B,street,"Last street surface, with cart ruts"
202,B,drain fill,Green-stained silt that chokes the drain
203,B,drain,Covered drain of baked brick
204,B,dump,Bead makers' waste thrown into the street
205,B,street,First street surface of crushed sherds
300,C,topsoil,Wind-blown silt
301,C,dump,Kiln wasters and ash
302,C,kiln,Pear-shaped pottery kiln
303,C,floor,Workshop floor burnt red
304,C,levelling,Clay packing under the workshop
305,C,natural,Sterile river silt
