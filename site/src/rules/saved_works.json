{
  "works": [
    {
      "id": 7,
      "title": "Salt",
      "kind": "photo_essay",
      "owner": 2,
      "parties": [
        { "id": 1, "name": "Mer & Côte", "role": "group", "x": -5, "y": 200 },
        { "id": 2, "name": "Ann", "role": "creator", "x": 0, "y": 0 },
        { "id": 3, "name": "Sel", "role": "title", "x": 0, "y": 400 },
        { "id": 4, "name": "Shio", "role": "partner", "x": 200, "y": 400 }
      ],
      "contracts": [
        {
          "number": 1,
          "seller": 2,
          "buyer": 1,
          "territories": [
            "CA", "US", "MX", "CO", "PE", "BR", "CL", "AR", "LA+", "GB", "IE", "FR", "BE", "NL",
            "DE", "AT", "CH", "IT", "ES", "PT", "DK", "NO", "SE", "FI", "IS", "PL", "CZ", "HU",
            "RO", "GR", "UA", "EU+", "TR", "IL", "SA", "AE", "ME+", "MA", "EG", "NG", "KE",
            "ZA", "AF+", "CN", "JP", "KR", "TW", "HK", "IN", "TH", "SG", "ID", "AS+", "AU",
            "NZ", "OC+"
          ],
          "languages": [
            "en", "fr", "de", "es", "pt", "it", "nl", "da", "no", "sv", "fi", "pl", "cs", "el",
            "uk", "ru", "tr", "ar", "he", "hi", "zh", "ja", "ko", "other"
          ],
          "formats": ["print", "web", "app", "newsletter", "social", "audio", "book"],
          "first_day": "2027-01-01",
          "is_exclusive": true,
          "can_pass_on": false
        },
        {
          "number": 3,
          "seller": 1,
          "buyer": 4,
          "territories": ["JP", "AS+"],
          "languages": ["ja"],
          "formats": ["print", "book"],
          "first_day": "2027-02-01",
          "last_day": "2028-02-29",
          "is_exclusive": false,
          "can_pass_on": true,
          "ended_from": "2027-12-24"
        }
      ]
    }
  ]
}
