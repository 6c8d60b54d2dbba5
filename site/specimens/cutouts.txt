# Leaf
|          ▄
|       ▄▄  ▄
|       ██  ██
|      ███  ███
|     ████  ████
|   ▄████▀  ████▄
|  ▄█████  ██████
| ▄█████▀  ██████
| ██████  ██████
| ██████  █████▀
|  ▀████  ████▀
|   ▀███  ███▀
|     ▀█▄  █▀
|       ▀

# Pip
|    █▄
|  ▄███▄
|  █████▄
| ███████
| ███████
| ▀██████
|   ▀▀▀

# Sprig
|         ▄▄
|        ▄██▄
|        ████
| ▄▄     ████     ▄▄
|  ███▄▄ ▀██▀ ▄▄███
|  ▀████▄    ▄████▀
|   ▀▀███    ███▀▀
|       ▀▀  ▀▀
| ▄▄▄            ▄▄▄
|  ████▄      ▄████
|  ▀█████    █████▀
|    ▀███▄  ▄███▀

# Blossom
|         ▄███▄
|        ██████
|   ▄▄    █████    ▄▄
| ▄█████▄  ██▀  ▄█████
| ███████▄  ▀  ███████▀
|  ▀▀▀▀▀▀      ▀▀▀▀▀▀▀
|      ▄▄▄█  ██▄▄
|    ▄█████  ██████▄
|    ██████   ██████
|    ▀▀██▀    ▀███▀

# Heart
|   ▄███▄   ▄▄██▄▄
| ▄███████▄████████
| █████████████████
|  ███████████████▀
|   ▀███████████▀
|     ▀███████▀
|       ▀███▀
|         ▀
