wwwwwwwwwwwwwwwwwwwwwwwwwwwwwwww

      sss      ffff
    ssffffss ffffffff     r
   ssffffffffffffrrfff
   sffffgfffffffrrrrfff
  ssfff###ffffffrrrrrfff
  sfff#####fffffffrrfff2s
  s1fff###ffff  fffffffss
  ssffffffTTf    ffdfffs
   ssssfffTTff  fffffs
     sssffffffffffff     ss
   s    ssssfffffs      ssss
           sssss   s     ss

wwwwwwwwwwwwwwwwwwwwwwwwwwwwwwww

1 = Start
2 = Boathouse
