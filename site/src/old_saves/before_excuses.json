{
  "latest": [
    ["attic", {
      "seed": 1,
      "moves": [
        "advance", "advance", "advance", "advance", "advance", "advance", "advance", "advance",
        "advance", "advance", "advance", "advance", "advance", "advance", "advance", "advance",
        "open_sale",
        "advance", "advance", "advance", "advance", "advance", "advance", "advance", "advance",
        {"address":0}, "advance", "advance", "advance", "advance", "advance", {"address":1},
        "advance", {"address":0}, "advance", {"address":1}, "advance", "advance", "advance",
        "advance", "next_lot",
        "advance", "advance", "advance", "advance", "advance", "advance", "advance", "advance",
        "advance", "advance", "advance", {"address":1}, "advance", {"address":0}, "advance",
        "advance", "advance", {"address":1}, "advance", {"address":0}, "advance", "advance",
        "advance", "next_lot",
        "advance", "advance", "advance", "advance", {"address":1}, "advance", {"address":0},
        "advance", "advance", "advance", "advance", "advance", {"address":1}, "advance",
        {"address":0}, "advance", {"address":1}, "advance", "advance", "advance", "advance",
        "advance", "advance", "advance", "next_lot"
      ],
      "digests": [
        1491080264, 1915882217, 1264021825, 4161913953, 3408965354, 4294321184, 506114702,
        2718360499, 691219088, 1539003828, 3298572526, 826679898, 4285346220, 2682041307,
        2268668695, 2188491152, 1772922217, 2009688259, 3341622674, 3780257725, 1809201634,
        3393621276, 611471887, 2576532563, 593826114, 74661963, 2360528875, 3222676274, 700308536,
        3743285742, 4087768993, 3406038225, 3995836622, 674866996, 3702484156, 740108569,
        3590589409, 1117885222, 3095823605, 1281719078, 2021684801, 3996357744, 1037002879,
        1064545384, 2414844358, 157191225, 632257810, 226539362, 2652074395, 64607669, 3705674335,
        875013075, 962262842, 747012737, 2096372061, 2819067023, 2022051437, 2493101473, 2727054143,
        3036080783, 3846594437, 3476967413, 629237508, 1499174001, 2558956980, 1778438496,
        391523045, 3912633065, 4170075048, 3375336757, 4114191094, 498864908, 3793929071,
        2104580756, 3132706696, 3105198640, 3417370051, 674848709, 1351711119, 4274123233, 18889855,
        1688776310, 1242325656, 2716243048, 1153021737, 2884314987, 3130480851, 198831705,
        388969920, 3794905541, 2677668604
      ],
      "is_over": true,
      "nonstop_lots": [1]
    }],
    ["masque", {
      "seed": 5,
      "moves": [
        "advance", "advance", "advance", "advance", "advance", "advance", "advance", "advance",
        "advance", "advance", "advance", "advance", "advance", "advance", "advance", "advance",
        "advance", "advance", "advance", "advance", "advance", "advance", "advance", "advance",
        "next_lot",
        "advance", "advance", "advance", "advance", "advance", "advance", "advance", "advance",
        "advance", "advance", {"address":0}
      ],
      "digests": [
        2487610913, 2263696417, 333753613, 3473914554, 2908030315, 164482672, 205379559, 112214391,
        835870414, 1068504804, 1425024031, 2899108024, 2835391999, 1041444746, 3594632629,
        3444171736, 3448801549, 3815372489, 2164386449, 4263929618, 2765808809, 364935455,
        1657664227, 430388853, 2598916265, 1523366046, 4216109948, 1914450119, 108543360,
        3339020146, 928382959, 116876456, 3418826031, 676441671, 1178116991, 4160059257, 3060712724
      ],
      "theories": [[1,{"style":"armed","order":{"first":"a","second":"b","third":"c","spare":"d"}}]]
    }],
    ["manor", {
      "seed": 1,
      "moves": [
        "advance", "advance", "advance", "advance", "advance", "advance", "advance", "advance",
        "advance", "advance", "advance", "advance", "advance", "advance", "advance", "advance",
        "open_sale",
        "advance", "advance", "advance", "advance", "advance", "advance", "advance", "advance",
        "advance", "advance", {"address":0}
      ],
      "digests": [
        453956820, 1138395705, 1107834885, 19840011, 3416266962, 217805845, 2401362987, 598239961,
        1916425873, 2893119516, 2299611006, 2051672588, 1712888327, 2630091527, 2554987581,
        3067211743, 40135852, 241815331, 3509225240, 240187441, 916286658, 3588146872, 3473946269,
        185900154, 1046692018, 2962372605, 118611262, 1388133256, 4029747699
      ],
      "is_over": false
    }]
  ],
  "best": [["attic",3]],
  "best_fees": [["attic",350]]
}
