[bulletin 1, page 1 of 3]
震度７　　志賀町
震度６強　七尾市　輪島市　珠洲市　穴水町
震度６弱　中能登町
震度５強　羽咋市　宝達志水町　富山県西部
[bulletin 1, page 2 of 3]
震度５弱　金沢市　小松市　加賀市
　　　　　かほく市　白山市　能美市
　　　　　野々市市　川北町　津幡町
震度４　　富山市　富山県朝日町
[bulletin 1, page 3 of 3]
震度３　　山形県朝日町
[bulletin 2, page 1 of 2]
震度７　　↑輪島市　志賀町
震度６強　七尾市　珠洲市　穴水町
震度６弱　中能登町　＋能登町
震度５強　羽咋市　富山県西部
[bulletin 2, page 2 of 2]
震度５弱　↓宝達志水町　＊石川県加賀
震度４　　富山市　富山県朝日町
取り消し　山形県朝日町
