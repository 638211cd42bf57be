millimetres, parcels: 2798707069487678170
millimetres, small disks: 4401284240401549988
  (3989551/8, 1353391037/250)
  (483029461/1000, 675143947/125)
  (12177924/25, 1080577609/200)
  (241243423/500, 5402604571/1000)
  (243784727/500, 1080688599/200)
  (49002727/100, 5407950697/1000)
  (496493879/1000, 107824331/20)
  (12297868/25, 5397829497/1000)
  (125318573/250, 5415568923/1000)
  (251192969/500, 1081904307/200)
millimetres, forest: 4895951229133838729
millimetres, huge disk: 4989033467991745376
floats, parcels: 3549790823055210548
floats, small disks: 2523314397217246584
  (547235694711346957943971/1125899906842624000, 380673616292155561337533/70368744177664000)
  (552311670848122873333971/1125899906842624000, 1520936156465151931583007/281474976710656000)
  (34846961189537212080881/70368744177664000, 760736825725739073848691/140737488355328000)
  (34578561689583021596131/70368744177664000, 3042928095475857866294139/562949953421312000)
  (34907068532518870219381/70368744177664000, 1521664413240713404937507/281474976710656000)
  (564755945997994694759221/1125899906842624000, 3046397558094812908208389/562949953421312000)
  (548931268762224846993721/1125899906842624000, 1516722970900817898275007/281474976710656000)
  (277152651531771924430173/562949953421312000, 379847243157356411932533/70368744177664000)
  (276129686407337398479923/562949953421312000, 1523420644917616015968007/281474976710656000)
  (144121422810426041190649/281474976710656000, 1523473989936712931613257/281474976710656000)
floats, forest: 544549948906538756
floats, huge disk: 1245486854426468813
