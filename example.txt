[Box 1]
J 599.63 M42 v.10 | Mbiti, Joy | Camels of the North
J 398.2 A23 | Abdi, Hawa | Tales from the Well
J 599.63 M42 v.2 | Mbiti, Joy | Camels of the North
J 599.63 ? | Muli, Ann | A Calf Called Dust

[Box 2]
J 599.63 M43 | Mwangi, Grace | Hippos
J 636.295 K56 | Kimani, Peter | Caring for Camels

[Box 3]
J 916.762 O34 | Odhiambo, Tom | Maps of Kenya
