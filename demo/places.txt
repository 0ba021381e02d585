# CODE PARENT NAME
17 - 石川県
390 17 石川県能登
17202 390 七尾市
17204 390 輪島市
17205 390 珠洲市
17207 390 羽咋市
17384 390 志賀町
17386 390 宝達志水町
17407 390 中能登町
17461 390 穴水町
17463 390 能登町
391 17 石川県加賀
17201 391 金沢市
17203 391 小松市
17206 391 加賀市
17209 391 かほく市
17210 391 白山市
17211 391 能美市
17212 391 野々市市
17324 391 川北町
17361 391 津幡町
17365 391 内灘町

16 - 富山県
380 16 富山県東部
16201 380 富山市
16204 380 魚津市
16206 380 滑川市
16207 380 黒部市
16321 380 舟橋村
16322 380 上市町
16323 380 立山町
16342 380 入善町
16343 380 朝日町
381 16 富山県西部
16202 381 高岡市
16205 381 氷見市
16208 381 砺波市
16209 381 小矢部市
16210 381 南砺市
16211 381 射水市

# A real list has every town. This one has just one from Yamagata, to show a shared name.
6 - 山形県
6323 6 朝日町
