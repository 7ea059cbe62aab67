{
  "latest": [
    ["masque", {
      "seed": 5,
      "moves": [
        "advance", "advance", "advance", "advance", "advance", "advance", "advance", "advance",
        "advance", "advance", "advance", "advance", "advance", "advance", "advance", "advance",
        "advance", "advance", "advance", "advance", "advance", "advance", "advance", "advance",
        "next_lot",
        "advance", "advance", "advance", "advance", "advance", "advance", "advance", "advance",
        "advance", "advance", {"address":0}
      ],
      "theories": [[1,{"style":"armed","order":{"first":"a","second":"b","third":"c","spare":"d"}}]],
      "is_over": false,
      "digests": [
        2487610913, 2263696417, 333753613, 3473914554, 2908030315, 164482672, 205379559, 112214391,
        835870414, 1068504804, 1425024031, 2899108024, 2835391999, 1041444746, 3594632629,
        3444171736, 3448801549, 3815372489, 2164386449, 4263929618, 2765808809, 364935455,
        1657664227, 430388853, 2598916265, 1523366046, 4216109948, 1914450119, 108543360,
        3339020146, 928382959, 116876456, 3418826031, 676441671, 1178116991, 4160059257, 3060712724
      ]
    }],
    ["manor", {
      "seed": 1,
      "moves": [
        "advance", "advance", "advance", "advance", "advance", "advance", "advance", "advance",
        "advance", "advance", "advance", "advance", "advance", "advance", "advance", "advance",
        "open_sale",
        "advance", "advance", "advance", "advance", "advance", "advance", "advance", "advance",
        "advance", "advance", {"address":0}
      ],
      "theories": [],
      "is_over": false,
      "digests": [
        453956820, 1138395705, 1107834885, 19840011, 3416266962, 217805845, 2401362987, 598239961,
        1916425873, 2893119516, 2299611006, 2051672588, 1712888327, 2630091527, 2554987581,
        3067211743, 40135852, 1974010733, 2285902966, 2856769534, 744300294, 3420164391, 4078392606,
        1856648297, 46573418, 1123031538, 2902419378, 3825733103, 1892131256
      ]
    }]
  ],
  "best": [["attic",3]]
}
