{
  "meeting": "council-2027-01-05",
  "title": "Town Council, 5 January 2027",
  "opening": "Present: Mayor Okafor, and Councillors Lindqvist and Patel.\nThe meeting opened at 7 p.m.",
  "items": [
    {
      "id": "1",
      "title": "Resurfacing Mill Lane",
      "minutes": "The engineer presented two quotes.\nThe lower one was accepted, 3 to 0.",
      "attachments": ["roads/quotes.txt"]
    },
    {
      "id": "2",
      "title": "Boundary dispute at the quarry",
      "minutes": "The council agreed to offer a settlement.",
      "attachments": ["legal/advice.txt"]
    }
  ]
}
