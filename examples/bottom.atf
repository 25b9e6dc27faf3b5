&X100004 = IM 5004
@obverse
$ beginning broken
1'. [qi2-bi2]-ma
2'. um-ma a-hu-um-ma
@reverse
1. ar-hi-isz
$ rest broken
