// Saves that earlier releases wrote. People still have such saves, so never edit these.

// The built-in survey with January published, from before work was saved in :unsent.
pub const save_in_local = `{"verdicts":[{"Potato chips":"quantity","Whole milk":"comparable",`
  + `"Smartphone":"different"},{"Cola":"comparable"}],"published":1}`

// The small file with January, and December published, from before a price could be blank.
pub const save_before_blanks = """
  \{"verdicts":[\{"Rice":"quantity","Limes":"different"},\{}],"published":1,
  "sheet":\{"base":"2026-11","goods":[
  \{"name":"Rice","group":"Grains","weight":3.0000,"rows":[
  \{"product":"Perla","features":"","quote":\{"price":30.00,"size":1000,"unit":"grams"},"note":""},
  \{"product":"Perla","features":"","quote":\{"price":30.00,"size":900,"unit":"grams"},"note":"Same bag, less rice"},
  \{"product":"Perla","features":"","quote":\{"price":31.50,"size":900,"unit":"grams"},"note":""}]},
  \{"name":"Beans","group":"Grains","weight":2.0000,"rows":[
  \{"product":"El Comal","features":"","quote":\{"price":40.00,"size":900,"unit":"grams"},"note":""},
  \{"product":"El Comal","features":"","quote":\{"price":42.40,"size":900,"unit":"grams"},"note":""},
  \{"product":"El Comal","features":"","quote":\{"price":42.40,"size":900,"unit":"grams"},"note":""}]},
  \{"name":"Oats","group":"Grains","weight":1.0000,"rows":[
  \{"product":"Avena Sol","features":"","quote":\{"price":20.00,"size":400,"unit":"grams"},"note":""},
  \{"product":"Avena Sol","features":"","quote":\{"price":20.40,"size":400,"unit":"grams"},"note":""},
  \{"product":"Avena Sol","features":"","quote":\{"price":20.40,"size":400,"unit":"grams"},"note":""}]},
  \{"name":"Limes","group":"Fruit","weight":2.0000,"rows":[
  \{"product":"Limón","features":"With seeds","quote":\{"price":25.00,"size":1000,"unit":"grams"},"note":""},
  \{"product":"Limón","features":"Seedless","quote":\{"price":28.00,"size":1000,"unit":"grams"},"note":""},
  \{"product":"Limón","features":"Seedless","quote":\{"price":84.00,"size":1000,"unit":"grams"},"note":""}]}]}}
  """

// The gap file with every month published, from before Too different covered gaps.
pub const save_before_covered_gaps = """
  \{"verdicts":[\{},\{},\{},\{"A":"different"}],"published":4,"sheet":\{"base":"2026-01","goods":[
  \{"name":"A","group":"Fruit","weight":1.0000,"rows":[
  \{"product":"Old","features":"","quote":\{"price":100.00,"size":1,"unit":"pieces"},"note":""},
  \{"product":"Old","features":"","quote":\{"size":1,"unit":"pieces"},"note":""},
  \{"product":"Old","features":"","quote":\{"size":1,"unit":"pieces"},"note":""},
  \{"product":"Old","features":"","quote":\{"size":1,"unit":"pieces"},"note":""},
  \{"product":"New","features":"","quote":\{"price":200.00,"size":1,"unit":"pieces"},"note":""}]},
  \{"name":"B","group":"Fruit","weight":1.0000,"rows":[
  \{"product":"Same","features":"","quote":\{"price":100.00,"size":1,"unit":"pieces"},"note":""},
  \{"product":"Same","features":"","quote":\{"price":110.00,"size":1,"unit":"pieces"},"note":""},
  \{"product":"Same","features":"","quote":\{"price":121.00,"size":1,"unit":"pieces"},"note":""},
  \{"product":"Same","features":"","quote":\{"price":133.10,"size":1,"unit":"pieces"},"note":""},
  \{"product":"Same","features":"","quote":\{"price":146.41,"size":1,"unit":"pieces"},"note":""}]}]}}
  """
