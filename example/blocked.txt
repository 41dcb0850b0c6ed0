# Seen in earlier incidents
44d88612fea8a8f36de82e1278abb02f
*.malware.example
