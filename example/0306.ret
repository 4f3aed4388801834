00100000                                                                                                                                      206032026120000000002                                                                             
00100011T01                                                                                                                                                                                                                                     
0010001300001T 14012340000000056789  101                                 20032026000000000100000                                                                                                                                                
0010001300002U 1400000000000000000000000000000000000000000000000000000000000000000000000000000000000000000000000000000000000000000000000006032026                                                                                               
0010001300003T 26012340000000056789  103                                 10032026000000000048050                                                                                                                     30                         
0010001300004U 2600000000000000000000000000000000000000000000000000000000000000000000000000000000000000000000000000000000000000000000000006032026                                                                                               
0010001300005T 09012340000000056789  104                                 10032026000000000025000                                                                                                                     10                         
0010001300006U 0900000000000000000000000000000000000000000000000000000000000000000000000000000000000000000000000000000000000000000000000006032026                                                                                               
00100015         000008                                                                                                                                                                                                                         
00199999         000001000010                                                                                                                                                                                                                   
