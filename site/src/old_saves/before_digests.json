{
  "latest": [
    ["attic", {
      "seed": 3,
      "moves": [
        "advance", "advance", "advance", "advance", "advance", "advance", "advance", "advance",
        "advance", "advance", "advance", "advance", "advance", "advance", "advance", "advance",
        "open_sale",
        "advance", "advance", "advance", "advance", "advance", "advance", "advance", "advance",
        "advance", "advance", "advance", "advance", "advance", "advance", "advance", "advance",
        "advance", "advance", "advance", "next_lot",
        "advance", "advance", "advance", "advance", "advance", "advance", "advance", "advance",
        "advance", "advance", "advance", "advance", "advance", "advance", "advance", "advance",
        "advance", "advance", "advance", "next_lot",
        "advance", "advance", "advance", "advance", "advance", "advance", "advance", "advance",
        "advance", "advance", "advance", "advance", "advance", "advance", "advance", "advance",
        "advance", "advance", "advance", "next_lot"
      ],
      "theories": [],
      "is_over": true
    }],
    ["masque", {
      "seed": 5,
      "moves": [
        "advance", "advance", "advance", "advance", "advance", "advance", "advance", "advance",
        "advance", "advance", {"address":0}
      ],
      "theories": [[1,{"style":"armed","order":{"first":"a","second":"b","third":"c","spare":"d"}}]],
      "is_over": false
    }]
  ],
  "best": [["attic",1]]
}
