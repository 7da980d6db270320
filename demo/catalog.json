{
  "allowance": "5MB",
  "nights": {"2027-01-09": "2MB"},
  "ports": {"Lisbon": "2027-01-09", "Madeira": "2027-01-11"},
  "bundles": [
    {"name": "times-jan-8", "value": 30, "from": "2027-01-08", "until": "2027-01-08",
     "files": ["fonts/serif.ttf", "times/jan-8.pdf"]},
    {"name": "post-jan-8", "value": 20, "from": "2027-01-08", "until": "2027-01-08",
     "files": ["fonts/serif.ttf", "post/jan-8.pdf"]},
    {"name": "lisbon-guide", "value": 80, "port": "Lisbon",
     "files": ["maps/atlantic.png", "guides/lisbon.pdf"]},
    {"name": "madeira-guide", "value": 80, "port": "Madeira", "until": "2027-01-14",
     "files": ["maps/atlantic.png", "guides/madeira.pdf"]},
    {"name": "quiz-night", "value": 10, "until": "2027-01-09", "files": ["programs/quiz.mp4"]},
    {"name": "whale-film", "value": 60, "until": "2027-01-13", "files": ["programs/whales.mp4"]},
    {"name": "cup-final", "value": 90, "until": "2027-01-10", "files": ["programs/final.mp4"]}
  ]
}
