<svg xmlns="http://www.w3.org/2000/svg" viewBox="0 0 1080 720">
<path fill="none" stroke="black" d="M290,209.3 295,209.3 300,208.6 305,209.1 310,209.1 312.7,210 315,210.8 320,211.2 325,213.1 329.3,215 330,215.8 335,217.1 339.3,220 340,220.8 345,221.5 350,224.3 351.2,225 355,227.4 357.9,230 360,232.2 362.6,235 365,237.2 368.6,240 370,241.1 373.8,245 375,247 376.4,250 375,253 370,250.8 369.3,250 365,248.9 360,248 355,246.7 350,247 345,246.2 340,245.9 337.7,245 335,243.9 330,243.3 325,241.9 320,241.1 315.9,240 315,239.3 310,238.9 305,238 300,236.4 295,236.4 290,235.8 285,235.8 282.4,235 280,234.2 275,233.7 270,232.4 265,232.1 260,230.9 255,230.8 252.4,230 250,228.4 249.2,225 250,222 255,221.5 257.3,220 260,217.9 265,216.1 267.3,215 270,213.5 275,212.6 280,211 285,211.2 289.3,210ZM695,229.1 700,229 705,229.3 706.9,230 710,230.9 715,231.1 720,232.3 725,233 727.7,235 730,236.4 735,238.9 736.2,240 740,243.1 742.7,245 745,247.3 748,250 750,251.3 753.2,255 755,257.3 757.5,260 760,264.3 760.8,265 764.3,270 765,271.5 766.1,275 768.3,280 769.3,285 770,285.8 771.3,290 772.2,295 773,300 771.6,305 770.8,310 770,311.7 769,315 768.9,320 766.9,325 765,329.1 764.3,330 761.8,335 760,337.8 758.1,340 755,344.3 754.3,345 750.8,350 750,350.8 745,353.6 743.2,355 740,358.3 738.1,360 735,363.1 731.2,365 730,365.8 725,367.3 720,367.6 715,369.2 710,369.3 707.9,370 705,370.9 700,370.9 695,371.5 690,370.8 686.8,370 685,369.3 680,367.8 675,366.1 672.5,365 670,363.8 667.5,365 665,368.2 664.3,370 660.8,375 660,376 657.4,380 655,383.2 653.6,385 650,389 649.3,390 647.7,395 645,398.9 644.3,400 643,405 640,406.2 636.8,405 635.8,400 637.8,395 639.3,390 640,388.7 641.5,385 643.5,380 644.3,375 645,374.3 646.4,370 646.8,365 648.4,360 646.6,355 650,351.2 650.9,350 650,348.7 646.2,345 645,343.5 643.1,340 640,335.8 639.3,335 636.8,330 635,326.5 634.2,325 630,320.8 625,320.8 620,320.8 618,320 615,319.3 610,319.3 605,319.3 600.8,320 600,320.8 595,320.8 590,320.8 585.8,320 585,319.3 580,319.3 575,319.3 570,319.3 568,320 565,320.8 562,320 560,319.3 555,319 550.8,315 550,314.3 545,310.8 544.3,310 541.2,305 540,303.9 536,300 535,298.7 530,295.8 529.3,295 525,290.8 524.1,290 520,287.4 516.9,285 515,283 512.1,280 515,277 520,279.3 525,279.3 527.5,280 530,280.8 531.5,280 535,279.3 540,279.3 545,279 550,279.3 555,279.3 560,279.3 564.3,280 565,280.8 567.2,285 569.1,290 570,291.4 573.6,295 575,295.8 580,296.3 585,296.7 590,297.3 595,297.4 600,297.5 605,296.8 610,296.8 615,296.4 620,297.2 625,297 630,297.8 635,296.9 640,297.3 645,296.1 650,296.9 655,296.6 660,297.7 665,295.8 665.9,295 670,291.7 670.9,290 671.4,285 670.8,280 670,279.3 665.8,275 665,274.3 660,273.4 655,272.4 650,273 645,272.7 640,274.1 635.9,270 638.2,265 640,262.9 641.8,260 644.3,255 645,254.3 650,250.8 650.8,250 655,245.8 655.8,245 660,241.9 662.2,240 665,237.9 670,236 673.2,235 675,234.3 680,232.7 685,231.4 690,230.8 690.9,230ZM225,249.2 228,250 230,251.1 235,251.3 240,251.8 245,252 250,252.9 255,254 260,254.3 261.4,255 265,256.4 270,257 275,258.4 280,258.8 283.1,260 285,260.8 290,261.4 295,262.5 300,262.8 305,263.6 310,264.1 315,264.3 317.9,265 320,265.8 325,266.2 330,267.6 335,267.5 340,268.6 345,268.9 347.7,270 350,270.8 355,271.3 360,272.4 365,272.8 370,273.2 375,273.7 380,274.3 382.4,275 385,276.1 390,278.8 393.9,280 395,280.8 400,280.8 405,281.3 410,281.1 415,281.8 420,281.5 425,280.8 430,280.8 435,281 440,281.1 445,280.9 450,280.8 455,282 458.4,285 460,286.5 463.9,290 465,290.9 468.7,295 470,296.5 474.1,300 475,300.8 480,304.2 480.8,305 484.3,310 485,310.8 490,312 491.1,315 490,318.5 485,319.3 480,319.1 475,319 470,319.2 465,319.3 462.1,320 460,320.8 455,320.8 454.3,320 450,319.3 445,318.8 440,319.3 435,319.3 433,320 430,320.8 425.8,320 425,319.3 423,320 420,320.8 417,320 415,318.7 410,319.1 405,319 403,320 400,320.8 395.9,320 395,319.3 393.6,320 390,320.8 387.5,325 385,329.3 384.3,330 383.8,335 380.8,340 380,341.2 377.8,345 376,350 375,351.8 372.1,355 370,357.8 368.5,360 369.3,365 370,365.8 374.1,370 375,371.3 378.5,375 380,376 383.6,380 385,381.6 388.2,385 390,387.9 391.4,390 395,393.6 396,395 398.9,400 400,401.2 403.3,405 405,406.9 409.3,410 410,410.8 413.6,415 415,416.4 418.1,420 420,422.8 421.8,425 425,429.3 425.8,430 429.3,435 430,435.8 433.8,440 435,441.2 438.6,445 440,446.2 443.6,450 445,452 447.8,455 450,457.1 452.4,460 455,463.1 456.5,465 458.7,470 460,471.6 463.2,475 465,477.7 466.9,480 470,482.8 471.9,485 475,488 478.1,490 480,492.2 481.7,495 485,499.3 485.8,500 489.3,505 490,505.8 494.3,510 495,510.8 498.7,515 500,517.2 501.8,520 505,524.3 505.8,525 510,528.4 511.4,530 514.3,535 515,535.8 515.8,535 520,531.6 521.3,530 525,525.8 525.8,525 528.8,520 530,517.8 532.3,515 534.3,510 535,509.3 538.2,505 540,502.4 541.7,500 545,495.8 545.8,495 550,491.5 551.2,490 553.9,485 555,483.3 556.9,480 560,475.8 560.8,475 564.3,470 565,469.3 568,465 570,461.6 571.2,460 573.3,455 575,452.7 577.2,450 580,446.9 581.6,445 584.3,440 585,439.3 589.3,435 590,434.3 592.9,430 595,426.9 596,425 599.3,420 600,419.3 603.5,415 605,413.3 606.8,410 610,406.2 611.1,405 612,400 615,399.2 618.1,400 619.2,405 617.2,410 615,414.3 614.3,415 613.7,420 611.8,425 611.1,430 610,432.5 609.2,435 608.7,440 607.7,445 606.6,450 605,454.3 604.3,455 600.8,460 600,460.8 595.8,465 595,465.8 592.7,470 590,474.1 589.3,475 587.2,480 585,483.4 583.8,485 580,489.2 579.3,490 576.6,495 575,496.9 572.1,500 570,502.8 567.9,505 565,508.8 564.2,510 560.8,515 560,515.8 556.3,520 555,522.5 554.1,525 550.8,530 550,530.8 547.7,535 545.8,540 545,540.8 540,544.3 539.3,545 536.1,550 535,551.2 532.3,555 530,558.4 528.2,560 525,562 520,564.2 515,563.8 510,562.7 505.8,560 505,559.3 500,555.8 499.3,555 495.8,550 495,549.3 491.1,545 490,543.4 486.9,540 485,536.7 483.7,535 480,532.5 477.6,530 475,526.6 473.6,525 470.8,520 470,519.1 465,515.8 464.3,515 461.1,510 460,508.6 457.3,505 455,501.8 453.2,500 450,496.8 448.7,495 445,491.2 443.7,490 440,485.8 439.3,485 435.8,480 435,479.2 431.5,475 430,472.2 428.1,470 425,466.9 423.6,465 420,461 419,460 416.2,455 415,453.5 410.8,450 410,448.8 407.3,445 405,442.4 403.5,440 400,435.8 399.3,435 395.8,430 395,429.3 390.8,425 390,424.3 385,420.8 384.3,420 380.8,415 380,414.2 377.1,410 375,407.3 372.5,405 370,402.3 368,400 365,397.1 363.5,395 360.8,390 360,389.1 356,385 355,383.7 350.8,380 350,379.3 345,378.5 342.7,380 340,381.6 335,383.2 332.3,385 330,386.1 325,387.1 320,388.9 315,388.8 310,389.3 305,389.1 301.2,390 300,390.8 295,390.8 290,390.8 288.3,390 285,388.9 280,388.2 275,386.5 270,385.8 269.3,385 265,383.3 260,381.4 257,380 255,379 250,375.8 249.3,375 245,372.2 242.3,370 240,368.4 235.8,365 235,364.3 230,360.8 229.3,360 227.3,355 225,351.5 224.1,350 221,345 220,342.8 218.8,340 215.8,335 215,332.6 214.3,330 211.9,325 210.8,320 210,318.9 208.8,315 209,310 208.8,305 209.3,300 209,295 209.3,290 209.1,285 210,281.7 210.8,280 211.5,275 214.1,270 215,268.2 216.4,265 217.5,260 220,255.9 220.8,255 222,250Z"/>
</svg>
