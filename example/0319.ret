00100000                                                                                                                                      219032026120000000003                                                                             
00100011T01                                                                                                                                                                                                                                     
0010001300001T 06012340000000056789  103                                 10032026000000000048050                                                                                                                     04                         
0010001300002U 0600000000000000000000000000000000000000000000000000000000000000000000004564700000000004564700000000000000000000000000000009032026                                                                                               
0010001300003T 06012340000000056789  101                                 20032026000000000100000                                                                                                                     04                         
0010001300004U 0600000000000000000000000000000000000000000000000000000000000000000000010000000000000010000000000000000000000000000000000018032026                                                                                               
0010001300005T 06012340000000056789  105                                 10032026000000000073000                                                                                                                     04                         
0010001300006T 06012340000000056789  102                                 10032026000000000100000                                                                                                                     03                         
0010001300007U 0600000000000000000000000000000000000000000000000000000000000000000000010000000000000010000000000000000000000000000000000018032026                                                                                               
00100015         000009                                                                                                                                                                                                                         
00199999         000001000011                                                                                                                                                                                                                   
