&X100001 = IM 5001
#atf: lang akk
@tablet
@obverse
1. a-na be-li2-ia
2. qi2-bi2-[ma]
3. um-ma {d}[utu-na-s,ir-ma]
4. asz-szum [sze-im]
$ rest broken
