{"works": [
  {"id": 1, "title": "The Last Ice Road", "kind": "photo_essay", "owner": 1, "parties": [
    {"id": 1, "name": "Ingrid Solheim", "role": "creator", "x": 470, "y": 0},
    {"id": 2, "name": "Meridian Media", "role": "group", "x": 285, "y": 190},
    {"id": 3, "name": "Northlight Agency", "role": "partner", "x": 780, "y": 190},
    {"id": 4, "name": "Fernweh", "role": "title", "x": 0, "y": 400},
    {"id": 5, "name": "Alpenblick", "role": "partner", "x": 190, "y": 400},
    {"id": 6, "name": "Boussole", "role": "title", "x": 380, "y": 400},
    {"id": 7, "name": "Longitude", "role": "title", "x": 570, "y": 400},
    {"id": 8, "name": "Kaze Shobo", "role": "partner", "x": 760, "y": 400},
    {"id": 9, "name": "Harbor Review", "role": "partner", "x": 570, "y": 580},
    {"id": 10, "name": "Tagblatt", "role": "partner", "x": 0, "y": 580}
  ], "contracts": [
    {"number": 1, "seller": 1, "buyer": 2, "territories": ["CA", "US", "GB", "IE", "FR", "BE", "NL", "DE", "AT", "CH", "IT", "ES", "PT", "DK", "NO", "SE", "FI", "IS", "PL", "CZ", "HU", "RO", "GR", "UA", "EU+"], "languages": ["en", "fr", "de", "es", "pt", "it", "nl", "da", "no", "sv", "fi", "pl", "cs", "el", "uk", "ru", "tr", "ar", "he", "hi", "zh", "ja", "ko", "other"], "formats": ["print", "web", "app"], "first_day": "2027-01-01", "last_day": "2029-12-31", "is_exclusive": true, "can_pass_on": true},
    {"number": 2, "seller": 1, "buyer": 3, "territories": ["CN", "JP", "KR", "TW", "HK", "IN", "TH", "SG", "ID", "AS+", "AU", "NZ", "OC+"], "languages": ["en", "fr", "de", "es", "pt", "it", "nl", "da", "no", "sv", "fi", "pl", "cs", "el", "uk", "ru", "tr", "ar", "he", "hi", "zh", "ja", "ko", "other"], "formats": ["print", "web"], "first_day": "2027-01-01", "last_day": "2028-12-31", "is_exclusive": false, "can_pass_on": true},
    {"number": 3, "seller": 2, "buyer": 4, "territories": ["DE", "AT", "CH"], "languages": ["de"], "formats": ["print", "web"], "first_day": "2027-01-01", "last_day": "2027-12-31", "is_exclusive": true, "can_pass_on": false},
    {"number": 4, "seller": 2, "buyer": 5, "territories": ["AT", "CH"], "languages": ["de"], "formats": ["print"], "first_day": "2027-10-01", "last_day": "2028-03-31", "is_exclusive": true, "can_pass_on": false},
    {"number": 5, "seller": 2, "buyer": 6, "territories": ["FR", "BE", "CH"], "languages": ["fr"], "formats": ["print", "web", "audio"], "first_day": "2027-03-01", "last_day": "2028-06-30", "is_exclusive": true, "can_pass_on": false},
    {"number": 6, "seller": 2, "buyer": 7, "territories": ["CA", "US", "GB", "IE"], "languages": ["en"], "formats": ["print", "web", "app"], "first_day": "2027-01-01", "last_day": "2028-12-31", "is_exclusive": true, "can_pass_on": true},
    {"number": 7, "seller": 7, "buyer": 9, "territories": ["US"], "languages": ["en"], "formats": ["web"], "first_day": "2027-07-01", "last_day": "2029-06-30", "is_exclusive": false, "can_pass_on": false},
    {"number": 8, "seller": 4, "buyer": 10, "territories": ["DE"], "languages": ["de"], "formats": ["web"], "first_day": "2027-04-01", "last_day": "2027-09-30", "is_exclusive": false, "can_pass_on": false},
    {"number": 9, "seller": 3, "buyer": 8, "territories": ["JP"], "languages": ["ja"], "formats": ["print", "web"], "first_day": "2027-01-01", "last_day": "2028-12-31", "is_exclusive": false, "can_pass_on": false},
    {"number": 10, "seller": 1, "buyer": 8, "territories": ["JP"], "languages": ["ja"], "formats": ["print"], "first_day": "2027-01-01", "last_day": "2029-12-31", "is_exclusive": false, "can_pass_on": false}
  ]},
  {"id": 2, "title": "A City That Plans in Centuries", "kind": "article", "owner": 1, "parties": [
    {"id": 1, "name": "Longitude", "role": "title", "x": 150, "y": 0},
    {"id": 2, "name": "Meridian Media", "role": "group", "x": 150, "y": 230},
    {"id": 3, "name": "Fernweh", "role": "title", "x": 0, "y": 430},
    {"id": 4, "name": "El Faro Sur", "role": "partner", "x": 300, "y": 430}
  ], "contracts": [
    {"number": 1, "seller": 1, "buyer": 2, "territories": ["CA", "US", "MX", "CO", "PE", "BR", "CL", "AR", "LA+", "GB", "IE", "FR", "BE", "NL", "DE", "AT", "CH", "IT", "ES", "PT", "DK", "NO", "SE", "FI", "IS", "PL", "CZ", "HU", "RO", "GR", "UA", "EU+", "TR", "IL", "SA", "AE", "ME+", "MA", "EG", "NG", "KE", "ZA", "AF+", "CN", "JP", "KR", "TW", "HK", "IN", "TH", "SG", "ID", "AS+", "AU", "NZ", "OC+"], "languages": ["en", "fr", "de", "es", "pt", "it", "nl", "da", "no", "sv", "fi", "pl", "cs", "el", "uk", "ru", "tr", "ar", "he", "hi", "zh", "ja", "ko", "other"], "formats": ["print", "web", "app", "newsletter", "social", "audio", "book"], "first_day": "2027-01-01", "last_day": "2031-12-31", "is_exclusive": true, "can_pass_on": true},
    {"number": 2, "seller": 2, "buyer": 1, "territories": ["GB", "IE"], "languages": ["en"], "formats": ["print", "web", "app", "newsletter", "social", "audio", "book"], "first_day": "2027-01-01", "last_day": "2031-12-31", "is_exclusive": true, "can_pass_on": false},
    {"number": 3, "seller": 2, "buyer": 3, "territories": ["GB", "IE", "FR", "BE", "NL", "DE", "AT", "CH", "IT", "ES", "PT", "DK", "NO", "SE", "FI", "IS", "PL", "CZ", "HU", "RO", "GR", "UA", "EU+"], "languages": ["de"], "formats": ["print", "web"], "first_day": "2027-02-01", "last_day": "2028-01-31", "is_exclusive": true, "can_pass_on": false},
    {"number": 4, "seller": 2, "buyer": 4, "territories": ["MX", "CO", "PE", "BR", "CL", "AR", "LA+", "ES"], "languages": ["es"], "formats": ["web"], "first_day": "2027-06-01", "last_day": "2028-05-31", "is_exclusive": false, "can_pass_on": false}
  ]}
]}
