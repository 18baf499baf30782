{
  "objections grants": 11637756,
  "objections grants answers": 18016050,
  "objections grants privilege": 5689454,
  "rulings": 13243592
}
