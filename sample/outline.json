{
  "limits": {
    "new_per_sentence": 2,
    "unused_lessons": 3,
    "rests_grow": false,
    "excused": []
  },
  "lessons": [
    {
      "title": "Ngā mihi",
      "sentences": [
        "1",
        "2",
        "3",
        "4"
      ]
    },
    {
      "title": "Ngā kararehe",
      "sentences": [
        "5",
        "6",
        "7",
        "8",
        "9"
      ]
    },
    {
      "title": "Te kai",
      "sentences": [
        "10",
        "11",
        "12",
        "13"
      ]
    },
    {
      "title": "Te tinana",
      "sentences": [
        "14",
        "15",
        "16"
      ]
    },
    {
      "title": "Kei hea?",
      "sentences": [
        "17",
        "18",
        "19"
      ]
    }
  ]
}
