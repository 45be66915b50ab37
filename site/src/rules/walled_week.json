{"deal":3,"moves":[
{"lift":{"card":"chest","spot":{"room":{"column":4,"row":0}}}},
{"lift":{"card":{"key":"heart"},"spot":{"room":{"column":4,"row":1}}}},
{"lift":{"card":{"door":"heart"},"spot":{"passage":{"first":{"column":3,"row":0},"second":{"column":4,"row":0}}}}},
{"place":{"card":{"hall":{"shape":"fork","facing":"up","theme":"kitchen","has_drain":false}},"spot":{"room":{"column":5,"row":0}}}},
{"place":{"card":{"hall":{"shape":"nook","facing":"up","theme":"armory","has_drain":false}},"spot":{"room":{"column":6,"row":0}}}},
{"place":{"card":{"hall":{"shape":"straight","facing":"right","theme":"crypt","has_drain":false}},"spot":{"room":{"column":1,"row":2}}}},
{"place":{"card":{"hall":{"shape":"bend","facing":"up","theme":"gallery","has_drain":true}},"spot":{"room":{"column":2,"row":3}}}},
{"place":{"card":{"door":"heart"},"spot":{"passage":{"first":{"column":4,"row":0},"second":{"column":5,"row":0}}}}},
{"place":{"card":{"key":"heart"},"spot":{"room":{"column":4,"row":0}}}},
{"place":{"card":"chest","spot":{"room":{"column":2,"row":0}}}},
"open",
"move_on",
{"lift":{"card":{"key":"heart"},"spot":{"room":{"column":4,"row":0}}}},
{"place":{"card":{"hall":{"shape":"straight","facing":"up","theme":"mine","has_drain":false}},"spot":{"room":{"column":5,"row":1}}}},
{"place":{"card":{"hall":{"shape":"fork","facing":"right","theme":"grotto","has_drain":false}},"spot":{"room":{"column":3,"row":1}}}},
{"place":{"card":{"hall":{"shape":"crossing","facing":"right","theme":"cellar","has_drain":true}},"spot":{"room":{"column":1,"row":1}}}},
{"place":{"card":{"key":"sun"},"spot":{"room":{"column":4,"row":0}}}},
{"place":{"card":"wall","spot":{"passage":{"first":{"column":3,"row":0},"second":{"column":3,"row":1}}}}},
{"place":{"card":{"door":"sun"},"spot":{"passage":{"first":{"column":3,"row":0},"second":{"column":4,"row":0}}}}},
{"place":{"card":"wall","spot":{"passage":{"first":{"column":1,"row":1},"second":{"column":2,"row":1}}}}},
{"place":{"card":{"key":"heart"},"spot":{"room":{"column":1,"row":2}}}},
"open",
"move_on",
{"lift":{"card":{"key":"sun"},"spot":{"room":{"column":4,"row":0}}}},
{"place":{"card":{"hall":{"shape":"fork","facing":"right","theme":"armory","has_drain":false}},"spot":{"room":{"column":3,"row":3}}}},
{"place":{"card":{"hall":{"shape":"bend","facing":"right","theme":"library","has_drain":false}},"spot":{"room":{"column":1,"row":3}}}},
{"place":{"card":{"hall":{"shape":"bend","facing":"left","theme":"grotto","has_drain":false}},"spot":{"room":{"column":4,"row":2}}}},
{"place":{"card":"chest","spot":{"room":{"column":5,"row":1}}}},
{"place":{"card":"wall","spot":{"passage":{"first":{"column":5,"row":0},"second":{"column":5,"row":1}}}}},
{"place":{"card":{"key":"sun"},"spot":{"room":{"column":3,"row":1}}}},
"open",
"move_on",
{"lift":{"card":{"door":"sun"},"spot":{"passage":{"first":{"column":3,"row":0},"second":{"column":4,"row":0}}}}},
{"lift":{"card":"wall","spot":{"passage":{"first":{"column":5,"row":0},"second":{"column":5,"row":1}}}}},
{"lift":{"card":{"key":"heart"},"spot":{"room":{"column":1,"row":2}}}},
{"lift":{"card":"chest","spot":{"room":{"column":5,"row":1}}}},
{"lift":{"card":"chest","spot":{"room":{"column":2,"row":0}}}},
{"place":{"card":{"hall":{"shape":"straight","facing":"up","theme":"cellar","has_drain":true}},"spot":{"room":{"column":3,"row":2}}}},
{"place":{"card":{"hall":{"shape":"straight","facing":"down","theme":"kitchen","has_drain":false}},"spot":{"room":{"column":5,"row":2}}}},
{"place":{"card":{"hall":{"shape":"crossing","facing":"left","theme":"gallery","has_drain":false}},"spot":{"room":{"column":1,"row":0}}}},
{"place":{"card":"wall","spot":{"passage":{"first":{"column":4,"row":1},"second":{"column":5,"row":1}}}}},
{"place":{"card":{"door":"moon"},"spot":{"passage":{"first":{"column":1,"row":3},"second":{"column":2,"row":3}}}}},
{"place":{"card":"wall","spot":{"passage":{"first":{"column":3,"row":1},"second":{"column":4,"row":1}}}}},
{"place":{"card":"wall","spot":{"passage":{"first":{"column":3,"row":2},"second":{"column":3,"row":3}}}}},
{"place":{"card":{"door":"sun"},"spot":{"passage":{"first":{"column":4,"row":0},"second":{"column":4,"row":1}}}}},
{"place":{"card":"wall","spot":{"passage":{"first":{"column":2,"row":1},"second":{"column":2,"row":2}}}}},
{"place":{"card":"chest","spot":{"room":{"column":1,"row":3}}}},
{"place":{"card":{"key":"heart"},"spot":{"room":{"column":3,"row":3}}}},
{"place":{"card":{"key":"moon"},"spot":{"room":{"column":2,"row":1}}}},
{"place":{"card":"chest","spot":{"room":{"column":1,"row":2}}}},
"open",
"move_on",
{"lift":{"card":{"door":"moon"},"spot":{"passage":{"first":{"column":1,"row":3},"second":{"column":2,"row":3}}}}},
{"lift":{"card":{"key":"heart"},"spot":{"room":{"column":3,"row":3}}}},
{"place":{"card":{"hall":{"shape":"bend","facing":"up","theme":"crypt","has_drain":false}},"spot":{"room":{"column":1,"row":4}}}},
{"place":{"card":{"hall":{"shape":"nook","facing":"left","theme":"mine","has_drain":true}},"spot":{"room":{"column":2,"row":4}}}},
{"place":{"card":{"hall":{"shape":"fork","facing":"right","theme":"library","has_drain":false}},"spot":{"room":{"column":0,"row":0}}}},
{"place":{"card":"wall","spot":{"passage":{"first":{"column":4,"row":1},"second":{"column":4,"row":2}}}}},
{"place":{"card":{"key":"heart"},"spot":{"room":{"column":6,"row":0}}}},
{"place":{"card":{"door":"moon"},"spot":{"passage":{"first":{"column":5,"row":0},"second":{"column":5,"row":1}}}}},
{"place":{"card":"chest","spot":{"room":{"column":5,"row":2}}}},
"open",
"move_on",
{"place":{"card":{"hall":{"shape":"bend","facing":"left","theme":"kitchen","has_drain":true}},"spot":{"room":{"column":3,"row":4}}}},
{"place":{"card":{"hall":{"shape":"fork","facing":"up","theme":"gallery","has_drain":false}},"spot":{"room":{"column":0,"row":2}}}},
{"place":{"card":{"hall":{"shape":"bend","facing":"left","theme":"crypt","has_drain":false}},"spot":{"room":{"column":0,"row":3}}}},
{"place":{"card":{"key":"star"},"spot":{"room":{"column":1,"row":0}}}},
{"place":{"card":{"door":"star"},"spot":{"passage":{"first":{"column":1,"row":3},"second":{"column":1,"row":4}}}}},
{"place":{"card":"wall","spot":{"passage":{"first":{"column":2,"row":3},"second":{"column":3,"row":3}}}}},
"open",
"move_on",
{"lift":{"card":"wall","spot":{"passage":{"first":{"column":2,"row":1},"second":{"column":2,"row":2}}}}},
{"lift":{"card":"wall","spot":{"passage":{"first":{"column":4,"row":1},"second":{"column":4,"row":2}}}}},
{"lift":{"card":"chest","spot":{"room":{"column":1,"row":2}}}},
{"lift":{"card":{"door":"heart"},"spot":{"passage":{"first":{"column":4,"row":0},"second":{"column":5,"row":0}}}}},
{"lift":{"card":{"door":"star"},"spot":{"passage":{"first":{"column":1,"row":3},"second":{"column":1,"row":4}}}}},
{"lift":{"card":"wall","spot":{"passage":{"first":{"column":4,"row":1},"second":{"column":5,"row":1}}}}},
{"lift":{"card":"chest","spot":{"room":{"column":5,"row":2}}}},
{"lift":{"card":"wall","spot":{"passage":{"first":{"column":2,"row":3},"second":{"column":3,"row":3}}}}},
{"lift":{"card":{"door":"moon"},"spot":{"passage":{"first":{"column":5,"row":0},"second":{"column":5,"row":1}}}}},
{"lift":{"card":"wall","spot":{"passage":{"first":{"column":3,"row":0},"second":{"column":3,"row":1}}}}},
{"place":{"card":{"hall":{"shape":"fork","facing":"up","theme":"mine","has_drain":false}},"spot":{"room":{"column":0,"row":1}}}},
{"place":{"card":{"hall":{"shape":"straight","facing":"up","theme":"cellar","has_drain":false}},"spot":{"room":{"column":4,"row":3}}}},
{"place":{"card":{"hall":{"shape":"straight","facing":"right","theme":"library","has_drain":false}},"spot":{"room":{"column":4,"row":4}}}},
{"place":{"card":"wall","spot":{"passage":{"first":{"column":1,"row":4},"second":{"column":2,"row":4}}}}},
{"place":{"card":"wall","spot":{"passage":{"first":{"column":0,"row":1},"second":{"column":0,"row":2}}}}},
{"place":{"card":"wall","spot":{"passage":{"first":{"column":2,"row":0},"second":{"column":2,"row":1}}}}},
{"place":{"card":"chest","spot":{"room":{"column":4,"row":4}}}},
{"place":{"card":"wall","spot":{"passage":{"first":{"column":3,"row":2},"second":{"column":4,"row":2}}}}},
{"place":{"card":"wall","spot":{"passage":{"first":{"column":1,"row":0},"second":{"column":1,"row":1}}}}},
{"place":{"card":"wall","spot":{"passage":{"first":{"column":4,"row":0},"second":{"column":5,"row":0}}}}},
{"place":{"card":"wall","spot":{"passage":{"first":{"column":2,"row":2},"second":{"column":3,"row":2}}}}},
{"place":{"card":"wall","spot":{"passage":{"first":{"column":3,"row":3},"second":{"column":4,"row":3}}}}},
{"place":{"card":"chest","spot":{"room":{"column":5,"row":1}}}},
{"place":{"card":{"door":"star"},"spot":{"passage":{"first":{"column":2,"row":3},"second":{"column":3,"row":3}}}}},
{"place":{"card":{"door":"moon"},"spot":{"passage":{"first":{"column":0,"row":2},"second":{"column":0,"row":3}}}}},
{"place":{"card":{"door":"heart"},"spot":{"passage":{"first":{"column":3,"row":3},"second":{"column":3,"row":4}}}}},
{"place":{"card":"chest","spot":{"room":{"column":4,"row":0}}}},
{"place":{"card":"wall","spot":{"passage":{"first":{"column":1,"row":2},"second":{"column":2,"row":2}}}}}
]}
