# A small feeder with three hatch covers. Each slot is bay, row and tier, with two digits for each.
ship Northern Petrel
voyage NLRTM DEHAM DKAAR

cover 01-03 02-00
cover 01-03 01-03
cover 05-07 02-01

# Under cover 1, a long box for Hamburg lies on two short ones.
010002 MSKU1000016 short NLRTM
030002 MSKU1000021 short DKAAR
010004 HLXU2000017 fore  DEHAM
030004 HLXU2000017 aft   DEHAM

# On cover 1.
010282 CMAU3000014 fore  DKAAR
030282 CMAU3000014 aft   DKAAR
010284 CMAU3000020 fore  NLRTM
030284 CMAU3000020 aft   NLRTM

# Under and on cover 2.
010102 TGHU4000011 fore  DKAAR
030102 TGHU4000011 aft   DKAAR
010182 TGHU4000027 short DEHAM

# Under and on cover 3.
050002 OOLU5000016 short DEHAM
050182 OOLU5000021 fore  DKAAR
070182 OOLU5000021 aft   DKAAR
