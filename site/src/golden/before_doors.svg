<svg xmlns="http://www.w3.org/2000/svg" viewBox="0 0 1080 720">
<path fill="none" stroke="black" d="M195,208.8 200,208.5 205,207.7 210,208.2 215,207.7 220,208.5 225,208.3 230,208.5 235,207.8 240,207.7 245,207.5 250,207.9 255,208.6 260,208.2 265,208.2 270,207.6 275,207.8 280,207.5 285,208.6 290,208.2 295,208.7 300,207.8 305,208 310,207.3 315,208.2 320,207.8 325,208.3 330,207.8 335,208.3 340,208.2 345,209 350,209.3 354.3,210 355,210.8 360,212.6 363.2,215 365,218.3 365.8,220 366.9,225 367.2,230 368.3,235 368.8,240 369.3,245 369.3,250 368.8,255 368.5,260 368.7,265 369.3,270 370,273.2 370.8,275 375,279.3 380,279 385,279.3 390,279.3 393.9,280 395,280.8 400,280.8 405,281.3 410,280.8 415,280.8 416.4,280 420,279.2 425,279.3 426.9,280 430,280.8 435,281 440,281.1 445,280.9 450,280.8 455,280.8 460,280.8 462,280 465,279.3 468.5,280 470,280.8 471,280 475,279.3 478,280 480,280.8 485,280.8 490,280.9 494.3,280 495,279.3 500,279.3 505,278.7 510,279.2 515,278.7 520,279.3 525,279.3 527.5,280 530,280.8 531.5,280 535,279.3 540,279.3 545,279 550,279.3 555,279.3 560,279.3 564.3,280 565,280.8 570,280.8 575,281.3 580,280.9 585,280.8 588.2,280 590,279.3 595,279.3 600,279 602.4,280 605,281 610,282.3 613.6,285 615,286.4 618.6,290 620,294.3 620.8,295 620.9,300 620,302.6 619.3,305 617.5,310 615,313.9 614.1,315 610,318.1 605,319.3 603.7,320 600,320.9 595,320.8 590,320.8 585.8,320 585,319.3 580,319.3 575,319.3 570,319.3 568,320 565,320.8 562,320 560,319.3 558,320 555,320.8 552,320 550,319.3 548.6,320 545,320.8 542,320 540,319.3 535,319.3 530,319.3 528,320 525,320.8 520.8,320 520,319.3 519.3,320 515,320.8 510.8,320 510,319.3 509.3,320 505,320.8 502,320 500,319.3 495,319.3 490,319.3 485,319.3 480,319.1 475,319 470,319.2 465,319.3 462.1,320 460,320.8 455,320.8 454.3,320 450,319.3 445,318.8 440,319.3 435,319.3 433,320 430,320.8 425.8,320 425,319.3 423,320 420,320.8 417,320 415,318.7 410,319.1 405,319 403,320 400,320.8 395.9,320 395,319.3 393.6,320 390,320.8 387,320 385,319.3 380,319.3 378.6,320 375,320.8 370.8,325 370.8,330 370,334.3 369.3,335 370,336.7 370.8,340 370,343 369.3,345 370,346.3 371,350 371.1,355 371.8,360 370.9,365 370.8,370 370,373.2 369.3,375 366.9,380 365,382.4 362.3,385 360,386.1 355,388 350,389.1 345,389.3 340,389.2 335,388.7 330,389 325,388.7 320,389.2 315,388.3 310,388.5 305,388 300,389.1 295,389.3 293,390 290,390.8 287,390 285,389.3 280,389.3 275,388.8 270,389.3 265,389.3 263.7,390 260,390.8 255,390.8 250,391.1 245,390.8 240,390.9 235,390.8 230,390.8 225,391.1 220,391.5 215,392.1 210,391.9 205,391.2 202.9,390 200,387.8 196.1,385 195,382.8 194.2,380 192.3,375 192.9,370 192.3,365 192.4,360 191.3,355 191.6,350 191.3,345 191.9,340 191.6,335 191.4,330 190.8,325 190,321.9 188.3,320 185,319.3 183.1,320 180,320.8 175,320.8 170,321.3 165,320.8 160,320.8 159,320 155,319.3 150.8,320 150,320.8 145,320.8 140,320.8 137.3,320 135,319.3 130,319.2 125,319.3 120,319.3 119.3,320 115,320.8 110,320.8 105,320.8 104.2,320 100,319.1 95,319.3 90,319.3 88.5,320 85,320.8 80,320.8 75,320.8 73.4,320 70,319.3 65,319.3 60,319.3 57.3,320 55,320.8 50,320.8 45,320.8 42.3,320 40,319.3 35,319.3 34.3,320 30,320.8 25,320.8 20,320.8 19.3,320 15,319.3 10,319.2 5,318.8 0,319.3 -5,315 -5,310 -5,305 -5,300 -5,295 -5,290 -5,285 0,280.8 5,280.8 10,281.1 15,280.8 19.3,280 20,279.3 25,279.2 30,279.3 35,279 40,279.3 45,278.8 50,279.3 55,279.3 57.4,280 60,280.8 62.9,280 65,279.3 70,279.3 75,278.6 80,279.3 85,279.3 87.6,280 90,280.8 95,280.8 100,281 105,280.8 110,280.8 115,280.8 120,280.8 125,280.8 130,280.8 135,281 140,280.8 145,281.1 150,280.8 155,280.8 157,280 160,279.2 165,279.3 170,278.8 174.3,280 175,280.8 180,280.8 185,280.8 186.9,280 189.2,275 188.5,270 188.9,265 188.8,260 190,255.8 190.8,255 190,254.3 188.9,250 188.9,245 187.9,240 188.3,235 187.9,230 188.6,225 187.9,220 189.2,215 190,213.8 193.3,210Z"/>
<path fill="none" stroke="black" d="M555,253 560,251 565,251.9 570,252.2 575,252.6 580,252.7 585,252.4 590,252 595,251.6 600,252.1 605,252.2 610,252.9 615,252.5 620,253.1 625,252.3 630,252.9 635,252.8 638.9,255 640,255.9 643.8,260 644.3,265 645,265.8 646,270 646.2,275 647.3,280 647.3,285 647.9,290 647.4,295 647.3,300 647,305 647.7,310 648.3,315 648.7,320 648.3,325 647.5,330 646.7,335 645,338 642.8,340 640,341.9 635.8,345 635,345.8 630,345.8 625,346.6 620,346.3 615,347.2 610,347 605,347.9 600,347.3 595,347.6 590,346.9 585,347.4 580,347.5 575,348.4 570,348 565,347.2 560,345.8 559.3,345 556.6,340 555,336.6 554.2,335 554.3,330 553.4,325 553.4,320 552.3,315 552.5,310 552.3,305 553.3,300 552.6,295 552.8,290 551.6,285 552,280 551.6,275 552.3,270 551.9,265 551.8,260 552.6,255Z"/>
</svg>
