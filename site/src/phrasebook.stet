// The words that sentences are invented from. They're samples, and not advice about any real robot.
import ./demo { DemoLanguage, DemoManual }

// The same thing in each language, in the order of `DemoLanguage.all`.
pub type Words = [Text; 6]

pub type Kind = bolts | cable | drive | safeguard | unit | optics | tool

// A part is always a verb's direct object in German, so one form of its article is enough.
pub data Part { kind: Kind, words: Words }

// In its words, $part stands for a part of its kind, $n for one of its numbers, and $when for an
// occasion.
pub data Instruction {
  kind: Kind,
  manuals: List<DemoManual>,
  numbers: List<Text> = [""],
  words: Words,
}

pub const occasions: List<Words> = [
  ["", "", "", "", "", ""],
  ["再度", " again", " erneut", " à nouveau", " de nuevo", " di nuovo"],
  [
    "使用前に", " before use", " vor dem Gebrauch", " avant utilisation", " antes del uso",
    " prima dell’uso",
  ],
  [
    "必要に応じて", " if needed", " bei Bedarf", " si nécessaire", " si es necesario",
    " se necessario",
  ],
  [
    "図のように", " as shown", " wie abgebildet", " comme illustré", " como se muestra",
    " come illustrato",
  ],
]

// The company's style guide has changed. Each pair is a spelling, and what it used to be.
pub const respellings: List<(Text, Text)> = [
  ("ーを", "を"), ("ーの", "の"), ("ーは", "は"), ("取り付け", "取付け"), ("締め付け", "締付け"),
  ("ください", "下さい"), ("servo motor", "servomotor"), ("emergency stop", "emergency-stop"),
  ("N·m", "Nm"), ("restart", "re-start"), ("Do not", "Don't"), (" the ", " "),
]

pub const parts: List<Part> = [
  Part {
    kind: :bolts,
    words: [
      "ベースボルト",
      "the base bolts",
      "die Sockelschrauben",
      "les boulons du socle",
      "los pernos de la base",
      "i bulloni della base",
    ],
  },
  Part {
    kind: :bolts,
    words: [
      "フランジねじ",
      "the flange screws",
      "die Flanschschrauben",
      "les vis de la bride",
      "los tornillos de la brida",
      "le viti della flangia",
    ],
  },
  Part {
    kind: :bolts,
    words: [
      "アンカーナット",
      "the anchor nuts",
      "die Ankermuttern",
      "les écrous d’ancrage",
      "las tuercas de anclaje",
      "i dadi di ancoraggio",
    ],
  },
  Part {
    kind: :cable,
    words: [
      "電源ケーブル",
      "the power cable",
      "das Netzkabel",
      "le câble d’alimentation",
      "el cable de alimentación",
      "il cavo di alimentazione",
    ],
  },
  Part {
    kind: :cable,
    words: [
      "エンコーダーケーブル",
      "the encoder cable",
      "das Geberkabel",
      "le câble du codeur",
      "el cable del codificador",
      "il cavo dell’encoder",
    ],
  },
  Part {
    kind: :cable,
    words: [
      "アース線",
      "the ground wire",
      "den Schutzleiter",
      "le fil de terre",
      "el conductor de tierra",
      "il filo di terra",
    ],
  },
  Part {
    kind: :drive,
    words: [
      "サーボモーター", "the servo motor", "den Servomotor", "le servomoteur", "el servomotor",
      "il servomotore",
    ],
  },
  Part {
    kind: :drive,
    words: [
      "減速機", "the gear reducer", "das Getriebe", "le réducteur", "el reductor", "il riduttore",
    ],
  },
  Part {
    kind: :drive,
    words: [
      "タイミングベルト",
      "the timing belt",
      "den Zahnriemen",
      "la courroie crantée",
      "la correa dentada",
      "la cinghia dentata",
    ],
  },
  Part {
    kind: :drive,
    words: [
      "手首軸受",
      "the wrist bearing",
      "das Handgelenklager",
      "le roulement du poignet",
      "el rodamiento de la muñeca",
      "il cuscinetto del polso",
    ],
  },
  Part {
    kind: :safeguard,
    words: [
      "非常停止ボタン",
      "the emergency stop button",
      "den Not-Halt-Taster",
      "le bouton d’arrêt d’urgence",
      "el botón de parada de emergencia",
      "il pulsante di arresto di emergenza",
    ],
  },
  Part {
    kind: :safeguard,
    words: [
      "ライトカーテン",
      "the light curtain",
      "den Lichtvorhang",
      "la barrière immatérielle",
      "la cortina de luz",
      "la barriera fotoelettrica",
    ],
  },
  Part {
    kind: :safeguard,
    words: [
      "ドアスイッチ",
      "the door switch",
      "den Türschalter",
      "l’interrupteur de porte",
      "el interruptor de la puerta",
      "l’interruttore della porta",
    ],
  },
  Part {
    kind: :safeguard,
    words: [
      "レーザースキャナー", "the laser scanner", "den Laserscanner", "le scanner laser",
      "el escáner láser", "lo scanner laser",
    ],
  },
  Part {
    kind: :unit,
    words: [
      "コントローラー", "the controller", "die Steuerung", "le contrôleur", "el controlador",
      "il controllore",
    ],
  },
  Part {
    kind: :unit,
    words: [
      "ティーチペンダント",
      "the teach pendant",
      "das Handbediengerät",
      "le pupitre d’apprentissage",
      "la consola de programación",
      "il terminale di programmazione",
    ],
  },
  Part {
    kind: :unit,
    words: [
      "電源ユニット",
      "the power supply",
      "das Netzteil",
      "le bloc d’alimentation",
      "la fuente de alimentación",
      "l’alimentatore",
    ],
  },
  Part {
    kind: :optics,
    words: [
      "手首カメラ",
      "the wrist camera",
      "die Handgelenkkamera",
      "la caméra du poignet",
      "la cámara de la muñeca",
      "la telecamera del polso",
    ],
  },
  Part {
    kind: :optics,
    words: [
      "深度センサー",
      "the depth sensor",
      "den Tiefensensor",
      "le capteur de profondeur",
      "el sensor de profundidad",
      "il sensore di profondità",
    ],
  },
  Part {
    kind: :optics,
    words: [
      "コードリーダー",
      "the barcode reader",
      "den Barcodeleser",
      "le lecteur de codes-barres",
      "el lector de códigos",
      "il lettore di codici",
    ],
  },
  Part {
    kind: :tool,
    words: [
      "電動グリッパー",
      "the electric gripper",
      "den Elektrogreifer",
      "la pince électrique",
      "la pinza eléctrica",
      "la pinza elettrica",
    ],
  },
  Part {
    kind: :tool,
    words: [
      "吸着パッド", "the suction pad", "den Saugnapf", "la ventouse", "la ventosa", "la ventosa",
    ],
  },
  Part {
    kind: :tool,
    words: [
      "ツールチェンジャー",
      "the tool changer",
      "den Werkzeugwechsler",
      "le changeur d’outil",
      "el cambiador de herramientas",
      "il cambio utensile",
    ],
  },
]

// One sentence's meaning, which can be written in any of the languages.
pub data Phrase { instruction: Instruction, part: Part, number: Text, occasion: Words }

pub fn Phrase.written_in(self, language: DemoLanguage) -> Text {
  column = Int(language)
  number = if language is :japanese | :english { @number } else { @number.replace(".", ",") }
  @instruction.words[column]
    .replace("$part", @part.words[column])
    .replace("$when", @occasion[column])
    .replace("$n", number)
}
