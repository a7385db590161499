<svg xmlns="http://www.w3.org/2000/svg" viewBox="-637.7 -386.7 1395.3 903.3"
  font-family="sans-serif" font-size="17.3">
<rect x="-637.7" y="-386.7" width="1395.3" height="903.3" fill="#f1f5ec"/>
<g fill="none" stroke-linejoin="round"><polyline points='-20.0,0.0 -10.0,0.0 0.0,0.0 10.0,0.0 20.0,0.0 30.0,0.0 40.0,0.0 50.0,0.0 60.0,0.0 70.0,0.0 80.0,0.0 90.0,0.0 100.0,0.0 110.0,0.0 120.0,0.0 130.0,0.0 140.0,0.0 150.0,0.0 160.0,0.0 170.0,0.0 180.0,0.0 190.0,0.0 200.0,0.0 210.0,0.0 220.0,0.0 230.0,0.0 240.0,0.0 250.0,0.0 260.0,0.0 270.0,0.0 280.0,0.0 290.0,0.0 300.0,0.0 310.0,0.0 320.0,0.0 330.0,0.0 340.0,0.0 350.0,0.0 360.0,0.0 370.0,0.0' stroke='#f1f5ec' stroke-width='21.6' stroke-linecap='butt'/><polyline points='540.0,0.0 550.0,-2.7 557.3,-10.0 560.0,-20.0 560.0,-30.0 560.0,-40.0 560.0,-50.0 560.0,-60.0 560.0,-70.0 560.0,-80.0 560.0,-90.0' stroke='#f1f5ec' stroke-width='21.6' stroke-linecap='butt'/><polyline points='560.0,-100.0 559.1,-110.4 556.4,-120.5 552.0,-130.0 546.0,-138.6 538.6,-146.0 530.0,-152.0 520.5,-156.4 510.4,-159.1 500.0,-160.0 490.0,-160.0 480.0,-160.0 470.0,-160.0 460.0,-160.0' stroke='#f1f5ec' stroke-width='21.6' stroke-linecap='butt'/><polyline points='-180.0,280.0 -190.0,280.0 -200.0,280.0 -210.0,280.0 -220.0,280.0 -230.0,280.0 -240.0,280.0 -250.0,280.0 -260.0,280.0 -270.0,280.0' stroke='#f1f5ec' stroke-width='21.6' stroke-linecap='butt'/><polyline points='-420.0,280.0 -430.0,277.3 -437.3,270.0 -440.0,260.0 -437.3,250.0 -430.0,242.7 -420.0,240.0 -410.0,240.0 -400.0,240.0 -390.0,240.0 -380.0,240.0 -370.0,240.0 -360.0,240.0 -350.0,240.0' stroke='#f1f5ec' stroke-width='21.6' stroke-linecap='butt'/><polyline points='-340.0,240.0 -329.6,239.1 -319.5,236.4 -310.0,232.0 -301.4,226.0 -294.0,218.6 -288.0,210.0 -283.6,200.5 -280.9,190.4 -280.0,180.0 -280.0,170.0 -280.0,160.0 -280.0,150.0 -280.0,140.0 -280.0,130.0 -280.0,120.0 -280.0,110.0 -280.0,100.0' stroke='#f1f5ec' stroke-width='21.6' stroke-linecap='butt'/><polyline points='-280.0,60.0 -279.1,49.6 -276.4,39.5 -272.0,30.0 -266.0,21.4 -258.6,14.0 -250.0,8.0 -240.5,3.6 -230.4,0.9 -220.0,0.0 -210.0,0.0 -200.0,0.0 -190.0,0.0 -180.0,0.0 -170.0,0.0 -160.0,0.0 -150.0,0.0 -140.0,0.0 -130.0,0.0 -120.0,0.0 -110.0,0.0 -100.0,0.0 -90.0,0.0 -80.0,0.0 -70.0,0.0 -60.0,0.0 -50.0,0.0 -40.0,0.0 -30.0,0.0 -20.0,0.0' stroke='#f1f5ec' stroke-width='21.6' stroke-linecap='butt'/><polyline points='370.0,0.0 380.0,0.0 390.0,0.0 400.0,0.0 410.0,0.0 420.0,0.0 430.0,0.0 440.0,0.0 450.0,0.0 460.0,0.0 470.0,0.0 480.0,0.0 490.0,0.0 500.0,0.0 510.0,0.0 520.0,0.0 530.0,0.0 540.0,0.0' stroke='#f1f5ec' stroke-width='21.6' stroke-linecap='butt'/><polyline points='560.0,-90.0 560.0,-100.0' stroke='#f1f5ec' stroke-width='21.6' stroke-linecap='butt'/><polyline points='-270.0,280.0 -280.0,280.0 -290.0,280.0 -300.0,280.0 -310.0,280.0 -320.0,280.0 -330.0,280.0 -340.0,280.0 -350.0,280.0 -360.0,280.0 -370.0,280.0 -380.0,280.0 -390.0,280.0 -400.0,280.0 -410.0,280.0 -420.0,280.0' stroke='#f1f5ec' stroke-width='21.6' stroke-linecap='butt'/><polyline points='-350.0,240.0 -340.0,240.0' stroke='#f1f5ec' stroke-width='21.6' stroke-linecap='butt'/><polyline points='-280.0,100.0 -280.0,90.0 -280.0,80.0 -280.0,70.0 -280.0,60.0' stroke='#f1f5ec' stroke-width='21.6' stroke-linecap='butt'/><polyline points='-20.0,0.0 -10.0,0.0 0.0,0.0 10.0,0.0 20.0,0.0 30.0,0.0 40.0,0.0 50.0,0.0 60.0,0.0 70.0,0.0 80.0,0.0 90.0,0.0 100.0,0.0 110.0,0.0 120.0,0.0 130.0,0.0 140.0,0.0 150.0,0.0 160.0,0.0 170.0,0.0 180.0,0.0 190.0,0.0 200.0,0.0 210.0,0.0 220.0,0.0 230.0,0.0 240.0,0.0 250.0,0.0 260.0,0.0 270.0,0.0 280.0,0.0 290.0,0.0 300.0,0.0 310.0,0.0 320.0,0.0 330.0,0.0 340.0,0.0 350.0,0.0 360.0,0.0 370.0,0.0' stroke='#555c66' stroke-width='12.0' stroke-linecap='round'/><polyline points='540.0,0.0 550.0,-2.7 557.3,-10.0 560.0,-20.0 560.0,-30.0 560.0,-40.0 560.0,-50.0 560.0,-60.0 560.0,-70.0 560.0,-80.0 560.0,-90.0' stroke='#555c66' stroke-width='12.0' stroke-linecap='round'/><polyline points='560.0,-100.0 559.1,-110.4 556.4,-120.5 552.0,-130.0 546.0,-138.6 538.6,-146.0 530.0,-152.0 520.5,-156.4 510.4,-159.1 500.0,-160.0 490.0,-160.0 480.0,-160.0 470.0,-160.0 460.0,-160.0' stroke='#555c66' stroke-width='12.0' stroke-linecap='round'/><polyline points='-180.0,280.0 -190.0,280.0 -200.0,280.0 -210.0,280.0 -220.0,280.0 -230.0,280.0 -240.0,280.0 -250.0,280.0 -260.0,280.0 -270.0,280.0' stroke='#555c66' stroke-width='12.0' stroke-linecap='round'/><polyline points='-420.0,280.0 -430.0,277.3 -437.3,270.0 -440.0,260.0 -437.3,250.0 -430.0,242.7 -420.0,240.0 -410.0,240.0 -400.0,240.0 -390.0,240.0 -380.0,240.0 -370.0,240.0 -360.0,240.0 -350.0,240.0' stroke='#555c66' stroke-width='12.0' stroke-linecap='round'/><polyline points='-340.0,240.0 -329.6,239.1 -319.5,236.4 -310.0,232.0 -301.4,226.0 -294.0,218.6 -288.0,210.0 -283.6,200.5 -280.9,190.4 -280.0,180.0 -280.0,170.0 -280.0,160.0 -280.0,150.0 -280.0,140.0 -280.0,130.0 -280.0,120.0 -280.0,110.0 -280.0,100.0' stroke='#555c66' stroke-width='12.0' stroke-linecap='round'/><polyline points='-280.0,60.0 -279.1,49.6 -276.4,39.5 -272.0,30.0 -266.0,21.4 -258.6,14.0 -250.0,8.0 -240.5,3.6 -230.4,0.9 -220.0,0.0 -210.0,0.0 -200.0,0.0 -190.0,0.0 -180.0,0.0 -170.0,0.0 -160.0,0.0 -150.0,0.0 -140.0,0.0 -130.0,0.0 -120.0,0.0 -110.0,0.0 -100.0,0.0 -90.0,0.0 -80.0,0.0 -70.0,0.0 -60.0,0.0 -50.0,0.0 -40.0,0.0 -30.0,0.0 -20.0,0.0' stroke='#555c66' stroke-width='12.0' stroke-linecap='round'/><polyline points='370.0,0.0 380.0,0.0 390.0,0.0 400.0,0.0 410.0,0.0 420.0,0.0 430.0,0.0 440.0,0.0 450.0,0.0 460.0,0.0 470.0,0.0 480.0,0.0 490.0,0.0 500.0,0.0 510.0,0.0 520.0,0.0 530.0,0.0 540.0,0.0' stroke='#e5484d' stroke-width='12.0' stroke-linecap='round'/><polyline points='560.0,-90.0 560.0,-100.0' stroke='#e5484d' stroke-width='12.0' stroke-linecap='round'/><polyline points='-270.0,280.0 -280.0,280.0 -290.0,280.0 -300.0,280.0 -310.0,280.0 -320.0,280.0 -330.0,280.0 -340.0,280.0 -350.0,280.0 -360.0,280.0 -370.0,280.0 -380.0,280.0 -390.0,280.0 -400.0,280.0 -410.0,280.0 -420.0,280.0' stroke='#e5484d' stroke-width='12.0' stroke-linecap='round'/><polyline points='-350.0,240.0 -340.0,240.0' stroke='#e5484d' stroke-width='12.0' stroke-linecap='round'/><polyline points='-280.0,100.0 -280.0,90.0 -280.0,80.0 -280.0,70.0 -280.0,60.0' stroke='#e5484d' stroke-width='12.0' stroke-linecap='round'/><polyline points='460.0,-160.0 450.0,-160.0 440.0,-160.0 430.0,-160.0 420.0,-160.0' stroke='#f1f5ec' stroke-width='21.6' stroke-linecap='butt'/><polyline points='-140.0,280.0 -150.0,280.0 -160.0,280.0 -170.0,280.0 -180.0,280.0' stroke='#f1f5ec' stroke-width='21.6' stroke-linecap='butt'/><polyline points='460.0,-160.0 450.0,-160.0 440.0,-160.0 430.0,-160.0 420.0,-160.0' stroke='#555c66' stroke-width='12.0' stroke-linecap='round'/><polyline points='-140.0,280.0 -150.0,280.0 -160.0,280.0 -170.0,280.0 -180.0,280.0' stroke='#555c66' stroke-width='12.0' stroke-linecap='round'/><polyline points='420.0,-160.0 410.0,-160.0 400.0,-160.0 390.0,-160.0 380.0,-160.0' stroke='#f1f5ec' stroke-width='21.6' stroke-linecap='butt'/><polyline points='-100.0,280.0 -110.0,280.0 -120.0,280.0 -130.0,280.0 -140.0,280.0' stroke='#f1f5ec' stroke-width='21.6' stroke-linecap='butt'/><polyline points='420.0,-160.0 410.0,-160.0 400.0,-160.0 390.0,-160.0 380.0,-160.0' stroke='#555c66' stroke-width='12.0' stroke-linecap='round'/><polyline points='-100.0,280.0 -110.0,280.0 -120.0,280.0 -130.0,280.0 -140.0,280.0' stroke='#555c66' stroke-width='12.0' stroke-linecap='round'/><polyline points='-60.0,280.0 -70.0,280.0 -80.0,280.0 -90.0,280.0 -100.0,280.0' stroke='#f1f5ec' stroke-width='21.6' stroke-linecap='butt'/><polyline points='380.0,-160.0 370.0,-160.0 360.0,-160.0 350.0,-160.0 340.0,-160.0' stroke='#f1f5ec' stroke-width='21.6' stroke-linecap='butt'/><polyline points='-60.0,280.0 -70.0,280.0 -80.0,280.0 -90.0,280.0 -100.0,280.0' stroke='#555c66' stroke-width='12.0' stroke-linecap='round'/><polyline points='380.0,-160.0 370.0,-160.0 360.0,-160.0 350.0,-160.0 340.0,-160.0' stroke='#e5484d' stroke-width='12.0' stroke-linecap='round'/><polyline points='340.0,-160.0 329.6,-160.9 319.5,-163.6 310.0,-168.0 301.4,-174.0 294.0,-181.4 288.0,-190.0 283.6,-199.5 280.9,-209.6 280.0,-220.0 279.1,-230.4 276.4,-240.5 272.0,-250.0 266.0,-258.6 258.6,-266.0 250.0,-272.0 240.5,-276.4 230.4,-279.1 220.0,-280.0 209.6,-279.1 199.5,-276.4 190.0,-272.0 181.4,-266.0 174.0,-258.6 168.0,-250.0 163.6,-240.5 160.9,-230.4 160.0,-220.0 160.0,-210.0 160.0,-200.0 160.0,-190.0 160.0,-180.0 160.0,-170.0 160.0,-160.0 160.0,-150.0 160.0,-140.0 160.0,-130.0 160.0,-120.0 160.0,-110.0 160.0,-100.0 160.0,-90.0 160.0,-80.0 160.0,-70.0 160.0,-60.0 160.0,-50.0 160.0,-40.0 160.0,-30.0 160.0,-20.0 160.0,-10.0 160.0,0.0 160.0,10.0 160.0,20.0 160.0,30.0 160.0,40.0 160.0,50.0 160.0,60.0 160.0,70.0 160.0,80.0' stroke='#f1f5ec' stroke-width='21.6' stroke-linecap='butt'/><polyline points='160.0,140.0 159.6,150.5 158.4,160.9 156.5,171.2 153.8,181.3 150.3,191.1 146.1,200.7 141.2,210.0 135.7,218.9 129.5,227.3 122.6,235.2 115.2,242.6 107.3,249.5 98.9,255.7 90.0,261.2 80.7,266.1 71.1,270.3 61.3,273.8 51.2,276.5 40.9,278.4 30.5,279.6 20.0,280.0 10.0,280.0 0.0,280.0 -10.0,280.0 -20.0,280.0 -30.0,280.0 -40.0,280.0 -50.0,280.0 -60.0,280.0' stroke='#f1f5ec' stroke-width='21.6' stroke-linecap='butt'/><polyline points='160.0,80.0 160.0,90.0 160.0,100.0 160.0,110.0 160.0,120.0 160.0,130.0 160.0,140.0' stroke='#f1f5ec' stroke-width='21.6' stroke-linecap='butt'/><polyline points='340.0,-160.0 329.6,-160.9 319.5,-163.6 310.0,-168.0 301.4,-174.0 294.0,-181.4 288.0,-190.0 283.6,-199.5 280.9,-209.6 280.0,-220.0 279.1,-230.4 276.4,-240.5 272.0,-250.0 266.0,-258.6 258.6,-266.0 250.0,-272.0 240.5,-276.4 230.4,-279.1 220.0,-280.0 209.6,-279.1 199.5,-276.4 190.0,-272.0 181.4,-266.0 174.0,-258.6 168.0,-250.0 163.6,-240.5 160.9,-230.4 160.0,-220.0 160.0,-210.0 160.0,-200.0 160.0,-190.0 160.0,-180.0 160.0,-170.0 160.0,-160.0 160.0,-150.0 160.0,-140.0 160.0,-130.0 160.0,-120.0 160.0,-110.0 160.0,-100.0 160.0,-90.0 160.0,-80.0 160.0,-70.0 160.0,-60.0 160.0,-50.0 160.0,-40.0 160.0,-30.0 160.0,-20.0 160.0,-10.0 160.0,0.0 160.0,10.0 160.0,20.0 160.0,30.0 160.0,40.0 160.0,50.0 160.0,60.0 160.0,70.0 160.0,80.0' stroke='#555c66' stroke-width='12.0' stroke-linecap='round'/><polyline points='160.0,140.0 159.6,150.5 158.4,160.9 156.5,171.2 153.8,181.3 150.3,191.1 146.1,200.7 141.2,210.0 135.7,218.9 129.5,227.3 122.6,235.2 115.2,242.6 107.3,249.5 98.9,255.7 90.0,261.2 80.7,266.1 71.1,270.3 61.3,273.8 51.2,276.5 40.9,278.4 30.5,279.6 20.0,280.0 10.0,280.0 0.0,280.0 -10.0,280.0 -20.0,280.0 -30.0,280.0 -40.0,280.0 -50.0,280.0 -60.0,280.0' stroke='#555c66' stroke-width='12.0' stroke-linecap='round'/><polyline points='160.0,80.0 160.0,90.0 160.0,100.0 160.0,110.0 160.0,120.0 160.0,130.0 160.0,140.0' stroke='#e5484d' stroke-width='12.0' stroke-linecap='round'/></g>
<text x='260.0' y='-31.2' dy='0.35em' text-anchor='middle' fill='#222222'>Pit straight</text><text x='591.2' y='-90.0' dy='0.35em' text-anchor='start' fill='#222222'>Turn one</text><text x='337.7' y='-191.0' dy='0.35em' text-anchor='middle' fill='#222222'>Long climb</text><text x='191.2' y='-90.0' dy='0.35em' text-anchor='start' fill='#222222'>The bridge</text><text x='125.8' y='274.6' dy='0.35em' text-anchor='start' fill='#222222'>Lake bend</text><text x='-220.0' y='311.2' dy='0.35em' text-anchor='middle' fill='#222222'>Back straight</text><text x='-470.1' y='251.9' dy='0.35em' text-anchor='end' fill='#222222'>Hairpin</text><text x='-311.1' y='57.3' dy='0.35em' text-anchor='end' fill='#222222'>Last corner</text>
<circle cx='-20.0' cy='0.0' r='17.3' fill='#222222'/><text x='-20.0' y='0.0' dy='0.35em' text-anchor='middle' fill='white'>S›</text><circle cx='370.0' cy='0.0' r='17.3' fill='#0b7dda'/><text x='370.0' y='0.0' dy='0.35em' text-anchor='middle' fill='white'>P1</text><circle cx='-270.0' cy='280.0' r='17.3' fill='#0b7dda'/><text x='-270.0' y='280.0' dy='0.35em' text-anchor='middle' fill='white'>P2</text>
<text x='-603.0' y='386.7' dy='0.35em' text-anchor='start' fill='#222222'>Closed</text><text x='-603.0' y='412.7' dy='0.35em' text-anchor='start' fill='#222222'>touring car: 2,880 m in 79.9 s, 2 passing places</text><text x='-603.0' y='438.7' dy='0.35em' text-anchor='start' fill='#e5484d'>The car brakes where the road is red.</text><text x='-603.0' y='464.7' dy='0.35em' text-anchor='start' fill='#0b7dda'>P1: pass at 390 m, braking from 226 to 58 km/h in 170 m</text><text x='-603.0' y='490.7' dy='0.35em' text-anchor='start' fill='#0b7dda'>P2: pass at 2078 m, braking from 212 to 58 km/h in 150 m</text>
</svg>
