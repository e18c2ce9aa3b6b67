0020 278/278 278/334 355/475 557/557 557/557 890/890 667/723 191/238 334/334 334/334 390/390
002b 584/584 278/278 334/334 278/278 278/278 557/557 557/557 557/557 557/557 557/557 557/557
0036 557/557 557/557 557/557 557/557 278/334 278/334 584/584 584/584 584/584 557/611 1016/976
0041 667/723 667/723 723/723 723/723 667/667 611/611 778/778 723/723 278/278 500/557 667/723
004c 557/611 834/834 723/723 778/778 667/667 778/778 723/723 667/667 611/611 723/723 667/667
0057 944/944 667/667 667/667 611/611 278/334 278/278 278/334 470/584 557/557 334/334 557/557
0062 557/611 500/557 557/611 557/557 278/334 557/611 557/611 223/278 223/278 500/557 223/278
006d 834/890 557/611 557/611 557/611 557/611 334/390 500/557 278/334 557/611 500/557 723/778
0078 500/557 500/557 500/500 334/390 260/280 334/390 584/584
00a0 278/278 334/334 557/557 557/557 557/557 557/557 260/280 557/557 334/334 737/737 371/371
00ab 557/557 584/584 334/334 737/737 553/553 400/400 549/549 334/334 334/334 334/334 577/577
00b6 538/557 278/278 334/334 334/334 366/366 557/557 834/834 834/834 834/834 611/611 667/723
00c1 667/723 667/723 667/723 667/723 667/723 1000/1000 723/723 667/667 667/667 667/667 667/667
00cc 278/278 278/278 278/278 278/278 723/723 723/723 778/778 778/778 778/778 778/778 778/778
00d7 584/584 778/778 723/723 723/723 723/723 723/723 667/667 667/667 611/611 557/557 557/557
00e2 557/557 557/557 557/557 557/557 890/890 500/557 557/557 557/557 557/557 557/557 278/278
00ed 278/278 278/278 278/278 557/611 557/611 557/611 557/611 557/611 557/611 557/611 549/549
00f8 611/611 557/611 557/611 557/611 557/611 500/557 557/611 500/557 667/723 557/557 667/723
0103 557/557 667/723 557/557 723/723 500/557 723/723 500/557 723/723 500/557 723/723 500/557
010e 723/723 615/719 723/723 557/611 667/667 557/557 667/667 557/557 667/667 557/557 667/667
0119 557/557 667/667 557/557 778/778 557/611 778/778 557/611 778/778 557/611 778/778 557/611
0124 723/723 557/611 723/723 557/611 278/278 278/278 278/278 278/278 278/278 278/278 278/278
012f 223/278 278/278 278/278 735/785 444/557 500/557 223/278 667/723 500/557 500/557 557/611
013a 223/278 557/611 223/278 557/611 292/386 557/611 334/480 557/611 223/278 723/723 557/611
0145 723/723 557/611 723/723 557/611 605/709 724/724 557/611 778/778 557/611 778/778 557/611
0150 778/778 557/611 1000/1000 944/944 723/723 334/390 723/723 334/390 723/723 334/390 667/667
015b 500/557 667/667 500/557 667/667 500/557 667/667 500/557 611/611 278/334 611/611 375/480
0166 611/611 278/334 723/723 557/611 723/723 557/611 723/723 557/611 723/723 557/611 723/723
0171 557/611 723/723 557/611 944/944 723/778 667/667 500/557 667/667 611/611 500/500 611/611
017c 500/500 611/611 500/500 223/278
0192 557/557
01fa 667/723 557/557 1000/1000 890/890 778/778 611/611
0218 667/667 500/557 611/611 278/334
02c6 334/334 334/334
02c9 334/334
02d8 334/334 334/334 334/334 334/334 334/334 334/334
037e 278/334
0384 334/334 334/465 668/723 278/334 785/854 838/906 384/474
038c 775/825
038e 856/928 753/838 223/278 667/723 667/723 551/602 668/719 667/667 611/611 723/723 778/778
0399 278/278 667/723 668/667 834/834 723/723 650/644 778/778 723/723 667/667
03a3 619/601 611/611 667/667 798/821 667/667 836/810 748/802 278/278 667/667 579/615 446/452
03ae 557/611 223/278 547/583 579/615 576/611 500/557 557/607 446/475 441/461 557/611 557/541
03b9 223/278 500/558 500/557 577/612 500/557 448/446 557/611 690/766 569/619 482/521 618/685
03c4 396/447 547/583 649/716 525/576 713/754 781/845 223/278 547/583 557/611 547/583 781/845
0400 667/667 668/669 865/886 542/567 719/712 667/667 278/278 278/276 500/557 1058/1094 1011/1063
040b 855/875 583/611 723/723 636/623 719/719 667/723 657/719 667/723 542/567 678/713 667/667
0416 924/904 605/627 719/719 719/719 583/611 657/702 834/834 723/723 778/778 719/719 667/667
0421 723/723 611/611 636/623 761/854 667/667 740/731 667/703 917/1005 938/1020 792/870 886/980
042c 657/719 719/712 1011/1032 723/719 557/557 573/618 532/615 365/417 584/635 557/557 669/709
0437 459/498 559/615 559/615 438/501 584/636 688/740 553/605 557/611 542/605 557/611 500/557
0442 459/490 500/557 823/875 500/557 573/615 521/581 803/834 823/844 625/730 719/855 521/615
044d 511/553 750/855 542/584 557/557 557/557 557/611 365/417 511/553 500/557 223/278 278/282
0458 223/278 907/969 813/907 557/611 438/501 559/615 500/557 553/605
0472 778/778 557/611
0490 489/487 412/447
1e80 944/944 723/778 944/944 723/778 944/944 723/778
1ef2 667/667 500/557
2010 334/334 334/334
2013 557/557 1000/1000 1000/1000
2017 553/553 223/278 223/278 223/278 223/278 334/500 334/500 334/500
2020 557/557 557/557 351/351
2026 1000/1000
2030 1000/1000
2032 188/240 355/480
2039 334/334 334/334
203c 500/605
203e 334/334
2044 167/167
207f 365/396
20a3 557/557 557/557
20a7 1094/1094
20ac 557/557
2105 886/886
2113 324/489
2116 1073/1115
2122 1000/1000
2126 769/769
212e 601/601
215b 834/834 834/834 834/834 834/834
2190 1000/1000 500/500 1000/1000 500/500 1000/1000 500/500
21a8 500/500
2202 495/495
2206 612/612
220f 824/824
2211 713/713 584/584
2215 167/167
2219 278/278 549/549
221e 713/713 980/980
2229 719/723
222b 274/274
2248 549/549
2260 549/549 584/584
2264 549/549 549/549
25b2 990/990
25bc 990/990
