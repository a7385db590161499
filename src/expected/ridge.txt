╭ Sequence ─────────────────────────╮╭ Map ────────────────────────────────────╮
│▾ Pit straight       brake 176→58 ┃││                        ⢀⡠⠒⠢⣀            │
│  straight 560 m     brake 176→58 ┃││                        ⡞   ⠈⡆           │
│▾ Turn one           brake  58→100┃││                        ⡇    ⠓⢄⣀⣀B⣀⣀⣀⣀⣀  │
│  tight left                58→58 ┃││                        ⡇              ⠑⡄│
│  straight 80 m      brake  58→100 ││                        ⡇               B│
│  medium left              100→100 ││                        ⡇              ⢀⡇│
│▾ Long climb         brake 100→100 ││       ⡔⠉⠉⠉⠉⠉⠉⠉⠉⠉S⠉⠉⠉⠉⠉⠉=⠉⠉⠉⠉⠉⠉⠉P⠉⠉⠉⠉⠉⠉⠁ │
│  ramp up 12 m       brake 100→100 ││       B                B                │
│  ▾ Esses                  100→100 ││       ⡇                ⡇                │
│    medium right           100→100 ││      ⢀⡇               ⢀⡇                │
│    medium left            100→100 ││⢀⡠⠤⠤B⠤⠚               ⣠⠊                 │
│▾ The bridge         brake 100→153 ││⠘⠢⠤⠤⠤⠤⠤P⠤⠤⠤⠤⠤⠤⠤⠤⠤⠤⠤⠔⠒⠉⠁                  │
│0–560 m, height 0→0 m              ││S start B brake P pass = bridge X too low│
╰───────────────────────────────────╯╰─────────────────────────────────────────╯
╭ Speed, up to 226 km/h ───────────────────────────────────────────────────────╮
│  ▁▁▂▃▃▄▄▅▅▃                                         ▁▂▃▃                     │
│▇███████████▇▄         ▁▁          ▂▄▅▇███▄▄▄▄▄▄▄▅▆▇█████▇▄               ▁▃▄▆│
│██████████████▆  ▃▅▅▅▅███▅▅▅▅▅▅▅▅▆█████████████████████████▆   ▄▅▅▅▅██▅▅▅▆████│
│██████████████████████████████████████████████████████████████████████████████│
╰──────────────────────────────────────────────────────────────────────────────╯
Closed
touring car: 2,880 m in 79.9 s, 2 passing places
slrud add  +- size  JK move  m mirror  c close  F fit  e export  ? keys  q quit
