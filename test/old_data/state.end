
2079614204 13711 35 2 4887
