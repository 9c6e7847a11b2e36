{"type":"start","machine":"bob","players":["ann","bob"]}
{"type":"input","frame":0,"player":"bob","value":"idle"}
{"type":"guess","frame":0,"player":"ann","value":"idle"}
{"type":"simulate","frame":0,"checksum":"abe15a0f"}
{"type":"input","frame":1,"player":"bob","value":"idle"}
{"type":"guess","frame":1,"player":"ann","value":"idle"}
{"type":"simulate","frame":1,"checksum":"d75ded5b"}
{"type":"input","frame":0,"player":"ann","value":"idle"}
{"type":"input","frame":2,"player":"bob","value":"idle"}
{"type":"guess","frame":2,"player":"ann","value":"idle"}
{"type":"simulate","frame":2,"checksum":"2e68ac7e"}
{"type":"input","frame":1,"player":"ann","value":"idle"}
{"type":"input","frame":3,"player":"bob","value":"left"}
{"type":"guess","frame":3,"player":"ann","value":"idle"}
{"type":"simulate","frame":3,"checksum":"98299ad4"}
{"type":"input","frame":2,"player":"ann","value":"right"}
{"type":"rewind","frame":2}
{"type":"simulate","frame":2,"checksum":"e68ba18b"}
{"type":"guess","frame":3,"player":"ann","value":"right"}
{"type":"simulate","frame":3,"checksum":"74ac03a9"}
{"type":"input","frame":4,"player":"bob","value":"left"}
{"type":"guess","frame":4,"player":"ann","value":"right"}
{"type":"simulate","frame":4,"checksum":"9bab0229"}
{"type":"input","frame":3,"player":"ann","value":"right"}
{"type":"input","frame":5,"player":"bob","value":"left"}
{"type":"guess","frame":5,"player":"ann","value":"right"}
{"type":"simulate","frame":5,"checksum":"2cbaea5b"}
{"type":"input","frame":4,"player":"ann","value":"right"}
{"type":"input","frame":6,"player":"bob","value":"jump"}
{"type":"guess","frame":6,"player":"ann","value":"right"}
{"type":"simulate","frame":6,"checksum":"24acb197"}
{"type":"input","frame":5,"player":"ann","value":"right"}
{"type":"input","frame":7,"player":"bob","value":"jump"}
{"type":"guess","frame":7,"player":"ann","value":"right"}
{"type":"simulate","frame":7,"checksum":"2448d6e8"}
{"type":"input","frame":6,"player":"ann","value":"right"}
{"type":"input","frame":8,"player":"bob","value":"jump"}
{"type":"guess","frame":8,"player":"ann","value":"right"}
{"type":"simulate","frame":8,"checksum":"96c43d41"}
{"type":"input","frame":7,"player":"ann","value":"right"}
{"type":"input","frame":9,"player":"bob","value":"jump"}
{"type":"guess","frame":9,"player":"ann","value":"right"}
{"type":"simulate","frame":9,"checksum":"06130763"}
{"type":"input","frame":8,"player":"ann","value":"right"}
{"type":"input","frame":10,"player":"bob","value":"jump"}
{"type":"guess","frame":10,"player":"ann","value":"right"}
{"type":"simulate","frame":10,"checksum":"c26e7fd5"}
{"type":"input","frame":9,"player":"ann","value":"right"}
{"type":"input","frame":11,"player":"bob","value":"jump"}
{"type":"guess","frame":11,"player":"ann","value":"right"}
{"type":"simulate","frame":11,"checksum":"3500963b"}
