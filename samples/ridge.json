{"car":"touring","outline":{"rows":[
{"depth":0,"entry":{"section":{"name":"Pit straight","is_folded":false}}},
{"depth":1,"entry":{"piece":{"straight":14}}},
{"depth":0,"entry":{"section":{"name":"Turn one","is_folded":false}}},
{"depth":1,"entry":{"piece":{"bend":["left","tight"]}}},
{"depth":1,"entry":{"piece":{"straight":2}}},
{"depth":1,"entry":{"piece":{"bend":["left","medium"]}}},
{"depth":0,"entry":{"section":{"name":"Long climb","is_folded":false}}},
{"depth":1,"entry":{"piece":{"ramp":["up",4]}}},
{"depth":1,"entry":{"section":{"name":"Esses","is_folded":false}}},
{"depth":2,"entry":{"piece":{"bend":["right","medium"]}}},
{"depth":2,"entry":{"piece":{"bend":["left","medium"]}}},
{"depth":0,"entry":{"section":{"name":"The bridge","is_folded":false}}},
{"depth":1,"entry":{"piece":{"bend":["left","medium"]}}},
{"depth":1,"entry":{"piece":{"straight":9}}},
{"depth":0,"entry":{"section":{"name":"Lake bend","is_folded":false}}},
{"depth":1,"entry":{"piece":{"bend":["right","sweeping"]}}},
{"depth":1,"entry":{"piece":{"straight":1}}},
{"depth":0,"entry":{"section":{"name":"Back straight","is_folded":false}}},
{"depth":1,"entry":{"piece":{"ramp":["down",4]}}},
{"depth":1,"entry":{"piece":{"straight":6}}},
{"depth":0,"entry":{"section":{"name":"Hairpin","is_folded":false}}},
{"depth":1,"entry":{"piece":{"bend":["right","tight"]}}},
{"depth":1,"entry":{"piece":{"bend":["right","tight"]}}},
{"depth":0,"entry":{"section":{"name":"Last corner","is_folded":false}}},
{"depth":1,"entry":{"piece":{"straight":2}}},
{"depth":1,"entry":{"piece":{"bend":["left","medium"]}}},
{"depth":1,"entry":{"piece":{"straight":3}}},
{"depth":1,"entry":{"piece":{"bend":["right","medium"]}}},
{"depth":1,"entry":{"piece":{"straight":5}}}
]}}
