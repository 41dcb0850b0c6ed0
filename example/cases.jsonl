{"id":"C-1","priority":"urgent","deadline_seconds":1,"text":"Beacon to hxxps://evil[.]example/gate"}
{"id":"C-2","deadline_seconds":5,"text":"pc-7.corp.example fetched 44D88612FEA8A8F36DE82E1278ABB02F from EVIL.example"}
{"id":"C-3","deadline_seconds":5,"text":"Mail from ann@merger.example via 203.0.113.9","confidential_names":["merger.example"]}
