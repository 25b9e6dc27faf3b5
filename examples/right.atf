&X100002 = IM 5002
#atf: lang akk
@tablet
@obverse
$ beginning broken
1'. [...]-na#-s,ir-ma
2'. [asz-szum] a-wi-lim
3'. sza ta-asz-pu-ra-am
$ about 3 lines broken
4'. [...] szu-bi-lam
