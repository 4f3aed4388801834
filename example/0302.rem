00100000                                                                                                                                      102032026120000000001                                                                             
00100011R01                                                                                                                                                                                                                                     
0010001300001P 01012340000000056789  101                                     10032026000000000100000                 200000000000000000000100000000000000000000000000000000000000000000000000000000                                09           
0010001300002Q 01                ANA LIMA                                                                                                                                                                                                       
0010001300003R 01000000000000000000000000000000000000000000000000200000000000000000000200                                                                                                                                                       
0010001300004P 01012340000000056789  102                                     10032026000000000100000                 200000000000000000000100000000000000000000000000000000000000000000000000000000                                09           
0010001300005Q 01                JOÃO SOUZA                                                                                                                                                                                                     
0010001300006R 01000000000000000000000000000000000000000000000000200000000000000000000200                                                                                                                                                       
0010001300007P 01012340000000056789  103                                     10032026000000000048050                 200000000000000000000100000000000000000000000000000000000000000000000000000000                                09           
0010001300008Q 01                PADARIA SÃO JORGE                                                                                                                                                                                              
0010001300009R 01000000000000000000000000000000000000000000000000200000000000000000000200                                                                                                                                                       
0010001300010P 01012340000000056789  104                                     10032026000000000025000                 200000000000000000000100000000000000000000000000000000000000000000000000000000                                09           
0010001300011Q 01                CARLA MENDES                                                                                                                                                                                                   
0010001300012R 01000000000000000000000000000000000000000000000000200000000000000000000200                                                                                                                                                       
0010001300013P 01012340000000056789  105                                     10032026000000000073000                 200000000000000000000100000000000000000000000000000000000000000000000000000000                                09           
0010001300014Q 01                OFICINA BOA VISTA                                                                                                                                                                                              
0010001300015R 01000000000000000000000000000000000000000000000000200000000000000000000200                                                                                                                                                       
0010001300016P 01012340000000056789  106                                     10032026000000000012000                 200000000000000000000100000000000000000000000000000000000000000000000000000000                                09           
0010001300017Q 01                RUI COSTA                                                                                                                                                                                                      
0010001300018R 01000000000000000000000000000000000000000000000000200000000000000000000200                                                                                                                                                       
00100015         000020                                                                                                                                                                                                                         
00199999         000001000022                                                                                                                                                                                                                   
