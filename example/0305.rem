00100000                                                                                                                                      105032026120000000002                                                                             
00100011R01                                                                                                                                                                                                                                     
0010001300001P 06012340000000056789  101                                     20032026000000000100000                 300000000000000000000000000000000000000000000000000000000000000000000000000000                                09           
0010001300002P 06012340000000056789  102                                     20032026000000000100000                 300000000000000000000000000000000000000000000000000000000000000000000000000000                                09           
0010001300003P 07012340000000056789  103                                     10032026000000000048050                 300000000000000000000000210032026000000000000500000000000000000000000000000000                                09           
0010001300004P 02012340000000056789  104                                     10032026000000000025000                 300000000000000000000000000000000000000000000000000000000000000000000000000000                                09           
00100015         000006                                                                                                                                                                                                                         
00199999         000001000008                                                                                                                                                                                                                   
