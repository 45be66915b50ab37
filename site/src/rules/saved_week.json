{"deal":12,"moves":[
{"lift":{"card":{"key":"heart"},"spot":{"room":{"column":4,"row":1}}}},
{"place":{"card":{"hall":{"shape":"bend","facing":"down","theme":"library","has_drain":false}},"spot":{"room":{"column":4,"row":2}}}},
{"place":{"card":{"hall":{"shape":"straight","facing":"right","theme":"crypt","has_drain":false}},"spot":{"room":{"column":5,"row":2}}}},
{"place":{"card":{"hall":{"shape":"fork","facing":"right","theme":"grotto","has_drain":false}},"spot":{"room":{"column":5,"row":3}}}},
{"place":{"card":{"hall":{"shape":"bend","facing":"right","theme":"gallery","has_drain":true}},"spot":{"room":{"column":3,"row":2}}}},
{"place":{"card":{"key":"heart"},"spot":{"room":{"column":5,"row":3}}}},
"open",
"move_on",
{"lift":{"card":{"key":"heart"},"spot":{"room":{"column":5,"row":3}}}},
{"place":{"card":{"hall":{"shape":"bend","facing":"left","theme":"cellar","has_drain":true}},"spot":{"room":{"column":5,"row":0}}}},
{"place":{"card":{"hall":{"shape":"straight","facing":"down","theme":"mine","has_drain":false}},"spot":{"room":{"column":5,"row":1}}}},
{"place":{"card":{"hall":{"shape":"bend","facing":"down","theme":"armory","has_drain":false}},"spot":{"room":{"column":4,"row":3}}}},
{"place":{"card":{"hall":{"shape":"fork","facing":"right","theme":"kitchen","has_drain":false}},"spot":{"room":{"column":3,"row":3}}}},
{"place":{"card":{"key":"heart"},"spot":{"room":{"column":5,"row":2}}}},
{"place":{"card":{"door":"sun"},"spot":{"passage":{"first":{"column":3,"row":2},"second":{"column":3,"row":3}}}}},
{"place":{"card":{"key":"sun"},"spot":{"room":{"column":5,"row":3}}}},
"open",
"move_on",
"dry_run",
{"lift":{"card":{"door":"sun"},"spot":{"passage":{"first":{"column":3,"row":2},"second":{"column":3,"row":3}}}}},
{"place":{"card":{"hall":{"shape":"straight","facing":"left","theme":"library","has_drain":false}},"spot":{"room":{"column":6,"row":0}}}},
{"place":{"card":{"hall":{"shape":"bend","facing":"down","theme":"armory","has_drain":true}},"spot":{"room":{"column":4,"row":4}}}},
{"place":{"card":{"hall":{"shape":"fork","facing":"up","theme":"mine","has_drain":false}},"spot":{"room":{"column":5,"row":4}}}},
{"place":{"card":{"hall":{"shape":"crossing","facing":"up","theme":"cellar","has_drain":false}},"spot":{"room":{"column":3,"row":1}}}},
{"place":{"card":{"door":"sun"},"spot":{"passage":{"first":{"column":4,"row":0},"second":{"column":4,"row":1}}}}},
{"place":{"card":"chest","spot":{"room":{"column":6,"row":0}}}},
"open",
"move_on",
{"place":{"card":{"hall":{"shape":"bend","facing":"down","theme":"grotto","has_drain":false}},"spot":{"room":{"column":6,"row":2}}}},
{"place":{"card":{"hall":{"shape":"crossing","facing":"left","theme":"crypt","has_drain":true}},"spot":{"room":{"column":6,"row":1}}}},
{"place":{"card":{"hall":{"shape":"fork","facing":"down","theme":"kitchen","has_drain":false}},"spot":{"room":{"column":6,"row":3}}}},
{"place":{"card":{"hall":{"shape":"straight","facing":"right","theme":"gallery","has_drain":false}},"spot":{"room":{"column":2,"row":3}}}},
{"place":{"card":{"door":"moon"},"spot":{"passage":{"first":{"column":3,"row":1},"second":{"column":4,"row":1}}}}},
{"place":{"card":{"key":"moon"},"spot":{"room":{"column":4,"row":3}}}},
"open",
"move_on",
{"place":{"card":{"hall":{"shape":"fork","facing":"left","theme":"armory","has_drain":false}},"spot":{"room":{"column":1,"row":1}}}},
{"place":{"card":{"hall":{"shape":"straight","facing":"left","theme":"grotto","has_drain":true}},"spot":{"room":{"column":1,"row":2}}}},
{"place":{"card":{"hall":{"shape":"bend","facing":"left","theme":"kitchen","has_drain":false}},"spot":{"room":{"column":0,"row":1}}}},
{"place":{"card":{"hall":{"shape":"bend","facing":"down","theme":"library","has_drain":false}},"spot":{"room":{"column":6,"row":4}}}},
{"place":{"card":"chest","spot":{"room":{"column":6,"row":2}}}},
"open",
"move_on",
{"lift":{"card":{"key":"sun"},"spot":{"room":{"column":5,"row":3}}}},
{"place":{"card":{"hall":{"shape":"bend","facing":"down","theme":"mine","has_drain":false}},"spot":{"room":{"column":3,"row":4}}}},
{"place":{"card":{"hall":{"shape":"bend","facing":"right","theme":"gallery","has_drain":false}},"spot":{"room":{"column":1,"row":3}}}},
{"place":{"card":{"hall":{"shape":"straight","facing":"left","theme":"cellar","has_drain":true}},"spot":{"room":{"column":1,"row":0}}}},
{"place":{"card":{"hall":{"shape":"fork","facing":"right","theme":"crypt","has_drain":false}},"spot":{"room":{"column":2,"row":4}}}},
{"place":{"card":{"key":"sun"},"spot":{"room":{"column":1,"row":1}}}},
{"place":{"card":{"door":"star"},"spot":{"passage":{"first":{"column":2,"row":3},"second":{"column":3,"row":3}}}}},
{"place":{"card":{"key":"star"},"spot":{"room":{"column":5,"row":1}}}},
"open",
"move_on",
{"place":{"card":{"hall":{"shape":"bend","facing":"right","theme":"mine","has_drain":false}},"spot":{"room":{"column":0,"row":2}}}},
{"place":{"card":{"hall":{"shape":"bend","facing":"left","theme":"armory","has_drain":false}},"spot":{"room":{"column":1,"row":4}}}},
{"place":{"card":{"hall":{"shape":"straight","facing":"right","theme":"library","has_drain":true}},"spot":{"room":{"column":0,"row":0}}}},
{"place":{"card":{"hall":{"shape":"fork","facing":"up","theme":"grotto","has_drain":false}},"spot":{"room":{"column":0,"row":3}}}},
{"place":{"card":"chest","spot":{"room":{"column":6,"row":3}}}},
"open",
"move_on"
]}
