00100000                                                                                                                                      203032026120000000001                                                                             
00100011T01                                                                                                                                                                                                                                     
0010001300001T 02012340000000056789  101                                 10032026000000000100000                                                                                                                                                
0010001300002U 0200000000000000000000000000000000000000000000000000000000000000000000000000000000000000000000000000000000000000000000000003032026                                                                                               
0010001300003T 02012340000000056789  102                                 10032026000000000100000                                                                                                                                                
0010001300004U 0200000000000000000000000000000000000000000000000000000000000000000000000000000000000000000000000000000000000000000000000003032026                                                                                               
0010001300005T 02012340000000056789  103                                 10032026000000000048050                                                                                                                                                
0010001300006U 0200000000000000000000000000000000000000000000000000000000000000000000000000000000000000000000000000000000000000000000000003032026                                                                                               
0010001300007T 02012340000000056789  104                                 10032026000000000025000                                                                                                                                                
0010001300008U 0200000000000000000000000000000000000000000000000000000000000000000000000000000000000000000000000000000000000000000000000003032026                                                                                               
0010001300009T 02012340000000056789  105                                 10032026000000000073000                                                                                                                                                
0010001300010U 0200000000000000000000000000000000000000000000000000000000000000000000000000000000000000000000000000000000000000000000000003032026                                                                                               
0010001300011T 03012340000000056789  106                                 10032026000000000012000                                                                                                                     48                         
0010001300012U 0300000000000000000000000000000000000000000000000000000000000000000000000000000000000000000000000000000000000000000000000003032026                                                                                               
00100015         000014                                                                                                                                                                                                                         
00199999         000001000016                                                                                                                                                                                                                   
