{
  "call_minutes": 3,
  "no_answer_minutes": 1,
  "people": [
    {"id": 1, "name": "Rania Haddad", "phone": "06 555 0101", "languages": ["Arabic", "English"]},
    {"id": 2, "name": "Huda Nasser", "phone": "06 555 0102", "languages": ["Arabic"], "caller": 1, "list_holders": [1]},
    {"id": 3, "name": "Omar Khalil", "phone": "06 555 0103", "languages": ["Arabic", "English"], "caller": 1, "list_holders": [1]},
    {"id": 4, "name": "Claire Dubois", "phone": "06 555 0104", "languages": ["French", "English"], "caller": 3, "list_holders": [3]},
    {"id": 5, "name": "Idriss Mahamat", "phone": "06 555 0105", "languages": ["French", "Arabic"], "caller": 4, "list_holders": [4]},
    {"id": 6, "name": "Samir Qasem", "phone": "06 555 0106", "languages": ["Arabic"], "caller": 3, "list_holders": [3]},
    {"id": 7, "name": "Tom Okello", "phone": "06 555 0107", "languages": ["English"], "caller": 1, "list_holders": [1]},
    {"id": 8, "name": "Maria Santos", "phone": "06 555 0108", "languages": ["English", "Tagalog"], "caller": 7, "list_holders": [7]},
    {"id": 9, "name": "Anil Thapa", "phone": "06 555 0109", "languages": ["English", "Nepali"], "caller": 7, "list_holders": [7]},
    {"id": 10, "name": "Layla Mansour", "phone": "06 555 0110", "languages": ["Arabic", "English"], "caller": 1, "list_holders": [1]},
    {"id": 11, "name": "Nour Saleh", "phone": "06 555 0111", "languages": ["Arabic"], "caller": 10, "list_holders": [10]},
    {"id": 12, "name": "Yousef Darwish", "phone": "06 555 0112", "languages": ["Arabic", "Kurdish"], "caller": 10, "list_holders": [10, 1]},
    {"id": 13, "name": "Dilan Hasan", "phone": "06 555 0113", "languages": ["Kurdish"], "caller": 12, "list_holders": [12]},
    {"id": 14, "name": "Faris Obeidat", "phone": "06 555 0114", "languages": ["Arabic"], "caller": 12, "list_holders": [12]},
    {"id": 15, "name": "Salma Zoubi", "phone": "06 555 0115", "languages": ["Arabic"], "caller": 14, "list_holders": [14]}
  ]
}
