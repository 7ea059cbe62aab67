{
  "latest": [
    ["attic", {
      "seed": 4,
      "moves": [
        "advance", "advance", "advance", "advance", "advance", "advance", "advance", "advance",
        "advance", "advance", "advance", "advance", "advance", "advance", "advance", "advance",
        "open_sale",
        "advance", "advance", "advance", "advance", "advance", "advance", "advance", "advance",
        "advance", {"address":1}, "advance", "advance", "advance", "advance", "advance",
        {"address":0}, "advance", {"address":1}, "advance", {"address":0}, "advance", "advance",
        "advance", "next_lot",
        "advance", "advance", "advance", "advance", "advance", "advance", "advance", "advance",
        "advance", "advance", {"address":0}, "advance", "advance", "advance", {"address":1},
        "advance", {"address":0}, "advance", {"address":1}, "advance", "advance", "advance",
        "advance", "next_lot",
        "advance", "advance", "advance", "advance", "advance", "advance", "advance", "advance",
        "advance", {"address":1}, "advance", {"address":0}, "advance", {"address":1}, "advance",
        "advance", "advance", {"address":0}, "advance", "advance", "advance", "advance", "advance",
        "next_lot"
      ],
      "digests": [
        2563632414, 83813045, 626481302, 1570421428, 320856746, 591898278, 3015473490, 2385401283,
        572957757, 27154249, 2032248193, 2892586755, 3070395340, 4011191671, 3158331350, 692347058,
        3197426181, 3921632963, 1493588052, 4160389683, 4257781921, 2773115555, 2000348786,
        3819384845, 2623377070, 2279262158, 2504112053, 2738490796, 1603463076, 2772075757,
        409560869, 1167361040, 3138397192, 2735072907, 2910469136, 662185148, 1508797547,
        2260490837, 1332517558, 1121370709, 3555945282, 2854296470, 2076608003, 1087159945,
        2624352977, 2603815040, 1813990133, 3556573785, 748030913, 1504995583, 427454740,
        1199393868, 3687005446, 1871715855, 1184672588, 643920145, 2893591741, 3239724248,
        3951605792, 2365363728, 1091523422, 4276216195, 2287947560, 1235867103, 1347713336,
        1996308966, 2056416826, 1910912531, 1430228342, 2029515773, 608043792, 3418950608,
        3669744893, 353289914, 2949215135, 865530220, 1166736952, 1489209213, 2974490105,
        3691942779, 1205746004, 3930364919, 3597724630, 1397864172, 3390666429, 1369052061,
        4195068714, 307907189, 2377520038, 3617829745
      ],
      "is_over": true
    }],
    ["masque", {
      "seed": 5,
      "moves": [
        "advance", "advance", "advance", "advance", "advance", "advance", "advance", "advance",
        "advance", "advance", "advance", "advance", "advance", "advance", "advance", "advance",
        "advance", "advance", "advance", "advance", "advance", "advance", "advance", "advance",
        "next_lot",
        "advance", "advance", "advance", "advance", "advance", "advance", "advance", "advance",
        "advance", "advance", {"address":0}
      ],
      "digests": [
        2487610913, 2263696417, 333753613, 3473914554, 2908030315, 164482672, 205379559, 112214391,
        835870414, 1068504804, 1425024031, 2899108024, 2835391999, 1041444746, 3594632629,
        3444171736, 3448801549, 3815372489, 2164386449, 4263929618, 2765808809, 364935455,
        1657664227, 430388853, 2598916265, 1523366046, 4216109948, 1914450119, 108543360,
        3339020146, 928382959, 116876456, 3418826031, 676441671, 1178116991, 4160059257, 3060712724
      ],
      "theories": [[1,{"style":"armed","order":{"first":"a","second":"b","third":"c","spare":"d"}}]]
    }],
    ["museum", {
      "seed": 9,
      "moves": [
        "advance", "advance", "advance", "advance", "advance", "advance", "advance", "advance",
        "advance", "advance", "advance", "advance", "advance", "advance", "advance", "advance",
        "advance", "advance", "advance", "advance", "advance", "advance", "advance", "advance",
        {"address":-2}, "open_sale",
        "advance", "advance", "advance", "advance", "advance", "advance", "advance", {"address":0},
        "advance", "advance", "advance", "advance", "advance"
      ],
      "digests": [
        2047468259, 4267111128, 3769242942, 4046268876, 949390896, 1929255676, 1331708264,
        657349348, 1433077182, 2411778559, 2798974734, 3622796542, 603170267, 3421900542,
        2130401188, 3218044124, 3604245894, 1050907425, 114936670, 4179720561, 528489600,
        1162951270, 3484737551, 512229999, 700158022, 3291657940, 960590774, 42850118, 3967347213,
        4153147122, 1104614888, 4225321477, 2682075170, 1315738150, 3531473572, 1906637432,
        4006144896, 1692580845, 2594287929, 2598523017
      ],
      "is_over": false
    }]
  ],
  "best": [["attic",3]],
  "best_fees": [["attic",310]]
}
