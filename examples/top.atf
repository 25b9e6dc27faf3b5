&X100003 = IM 5003
@obverse
1. a-na be-li2-ia
2. qi2-bi2-[ma]
$ rest broken
@reverse
$ beginning broken
1'. szu-bi-lam
